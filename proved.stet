// Rules about several calls of the package, proved on the real functions. No caller imports this.

// This covers the whole package. It would also be true in hangul.stet, but there every caller would
// have to prove it again, which takes minutes.
must only panic explicitly

import ./hangul { Hit, Index }
import ./src/forms
import ./src/keystrokes
import ./src/pattern
import ./src/reading

pub fn split_and_join(text: Str) -> Text {
  // Composed text comes back exactly.
  claim if forms.is_composed(utf8_chars(text)) { result == text }

  // Any other text comes back as joining alone would give it.
  claim utf8_chars(result) == forms.join(utf8_chars(text))

  back = hangul.join(hangul.split(text))
  proof {
    forms.joining_undoes_splitting(utf8_chars(text))
    utf8_back(back, text)
    if forms.is_composed(utf8_chars(text)) {
      forms.composed_text_is_joined_already(utf8_chars(text))
    }
  }

  back
}

// Searches for what a text field showed before a key, and after it.
pub fn search_across_a_key(index: Index, before: Str, after: Str) -> (List<Hit>, List<Hit>) {
  spec earlier = pattern.codes_of(reading.units_of(before))
  spec later = pattern.codes_of(reading.units_of(after))

  // A title that's found after the key was found before it. So one that's found once it has been
  // typed in full never vanished on the way. A space changes nothing that's read.
  claim if later == earlier or keystrokes.is_next(earlier, later) {
    every hit in result.1 {
      any found in result.0 { found.title == hit.title }
    }
  }

  (first, second) = (index.search(before), index.search(after))
  prove every hit in second {
    index.has_match(hit.title, earlier) or not keystrokes.is_next(earlier, later)
  } by {
    if keystrokes.is_next(earlier, later) {
      index.one_key_never_finds_more(hit.title, earlier, later)
    }
  }

  (first, second)
}

pub fn index_and_search(titles: [Text], query: Str, limit: Size?) -> List<Hit> {
  // Cutting a title at a highlight's ends can't panic, and breaks no character or syllable.
  claim every hit in result {
    0 <= hit.title < titles.size and every span in hit.spans {
      span.start < span.end
        and reading.is_edge(titles[hit.title], span.start)
        and reading.is_edge(titles[hit.title], span.end)
    }
  }

  hits = Index(titles).search(query, limit)

  hits
}
