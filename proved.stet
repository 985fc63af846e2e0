// Rules about several calls of the package, proved on the real functions. No caller imports this.

import ./hangul
import ./src/forms

pub fn split_and_join(text: Str) -> Text {
  // Composed text comes back exactly.
  claim if forms.is_composed(utf8_chars(text)) { result == text }

  // Any other text comes back as joining alone would give it.
  claim utf8_chars(result) == forms.join(utf8_chars(text))

  back = hangul.join(hangul.split(text))
  proof {
    forms.joining_undoes_splitting(utf8_chars(text))
    utf8_back(back, text)
    if forms.is_composed(utf8_chars(text)) {
      forms.composed_text_is_joined_already(utf8_chars(text))
    }
  }

  back
}
