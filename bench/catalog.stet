// Makes up a catalog of webcomic titles, and what readers type to find them.
import random

// About how often each opening, vowel and ending comes up in Korean, in Unicode's order.
const opening_weights: List<Int> = [
  130, 8, 65, 85, 8, 70, 55, 45, 2, 85, 4, 215, 85, 3, 25, 8, 12, 12, 70,
]

const vowel_weights: List<Int> = [
  215, 45, 8, 1, 105, 45, 48, 5, 98, 18, 1, 11, 11, 68, 7, 1, 5, 7, 125, 18, 155,
]

const ending_weights: List<Int> = [
  1100, 95, 2, 1, 280, 1, 5, 4, 175, 2, 1, 1, 1, 1, 1, 1, 60, 32, 5, 22, 40, 135, 5, 3, 1, 5, 4, 4,
]

const extras: List<Text> = [
  "2", "3", "100", "1999", "SSS", "Re:", "LOVE", "Lv.99", "!", "?", "…", "~",
]

// Picks positions, each as often as its weight says.
type Lottery { totals: List<Int> }

fn Lottery.new(weights: [Int]) -> Lottery {
  var totals = List<Int>()
  for weight in weights { totals.push((totals.last() else 0) + weight) }
  Lottery { totals }
}

fn Lottery.draw(self, edit rng: random.Rng) -> Int {
  ticket = rng.below(@totals[@totals.size - 1])
  @totals.partition_point(total => total <= ticket)
}

pub type Author { words: List<Text>, by_rank: Lottery, rng: random.Rng }

// If `is_even`, all syllables are as likely as each other, as they are in no real text.
pub fn Author.new(is_even: Bool) -> Author {
  var rng = random.new(1)
  [openings, vowels, endings] = [opening_weights, vowel_weights, ending_weights].map(weights => {
    Lottery(weights.map(weight => if is_even { 1 } else { weight }))
  }) else panic("there are three")

  words = List.filled_by(40_000, _ => {
    Text.from_chars(List.filled_by([1, 1, 1, 2, 2, 2, 2, 2, 3, 4][rng.below(10)], _ => {
      syllable(openings.draw(edit rng), vowels.draw(edit rng), endings.draw(edit rng))
    }))
  })

  by_rank = Lottery(List.filled_by(words.size, rank => 10_000_000 / (rank + 2)))
  Author { words, by_rank, rng }
}

pub fn Author.title(edit self) -> Text {
  var words = List<Text>()
  for _ in 0..=@rng.below(6) { words.push(@words[@by_rank.draw(edit @rng)]) }
  if @rng.below(5) == 0 {
    words[@rng.below(words.size)].add(extras[@rng.below(extras.size)])
  }

  words.join(" ")
}

// Words from real titles, so that letters and endings come up about as often as they really do.
const vocabulary = """
  나 혼자만 레벨업 신의 탑 전지적 독자 시점 화산귀환 유미의 세포들 마음의 소리 외모지상주의 여신강림
  재혼 황후 도깨비 언덕에 왜 왔니 닭강정 달빛 조각사 이태원 클라쓰 미생 치즈인더트랩 용사가 돌아왔다
  괴물 공작가의 계약 공녀 회귀한 천재 마법사 악녀는 두 번 산다 연애 혁명 광마회귀 스위트홈 시즌2 SSS급
  """

pub fn of_few_words(count: Int) -> List<Text> {
  words = vocabulary.words().list()
  var rng = random.new(1)
  List.filled_by(count, _ => {
    List.filled_by(1 + rng.below(4), _ => "{words[rng.below(words.size)]}").join(" ")
  })
}

// Returns a title's words in a random order.
pub fn shuffled(title: Str, edit rng: random.Rng) -> List<Text> {
  var words = title.words().map(word => "{word}")
  rng.shuffle(edit words)
  words
}

// Gives one title in every `gap` some loose letters, after its first character.
pub fn add_loose_letters(edit titles: [Text], gap: Size) {
  for at in 0..titles.size by gap {
    titles[at].insert(titles[at].first_chars(1).size, ["ㅇ", "ㅋㅋ", "ㅇㅠ"][at / gap % 3])
  }
}

fn syllable(opening: Int, vowel: Int, ending: Int) -> Char {
  Char.of(u32(0xac00 + opening * 588 + vowel * 28 + ending)) else panic("a syllable is a character")
}

const opening_keys: List<Char> = "ㄱㄲㄴㄷㄸㄹㅁㅂㅃㅅㅆㅇㅈㅉㅊㅋㅌㅍㅎ".char_list()

// The ending that each opening's key makes, or 0 if it makes none.
const as_ending: List<Int> = [1, 2, 4, 7, 0, 8, 16, 17, 0, 19, 20, 21, 22, 0, 23, 24, 25, 26, 27]

table first_key_of_vowel(vowel: Int) -> Int {
  9..=11  => 8
  14..=16 => 13
  19      => 18
  else    => vowel
}

table first_key_of_ending(ending: Int) -> Int {
  3      => 1
  5..=6  => 4
  9..=15 => 8
  18     => 17
  else   => ending
}

// Returns what a text field shows after each key of a title.
pub fn typed_in_full(title: Str) -> List<Text> {
  var screens = List<Text>(), done = ""
  for c in title.chars {
    if c is '가'..='힣' {
      number = Int(c) - 0xac00
      (opening, vowel, ending) = (number / 588, number % 588 / 28, number % 28)
      screens.push(with_consonant(done, opening))
      screens.push("{done}{syllable(opening, first_key_of_vowel(vowel), 0)}")
      screens.push("{done}{syllable(opening, vowel, 0)}")
      screens.push("{done}{syllable(opening, vowel, first_key_of_ending(ending))}")
    }

    done.push_char(c)
    screens.push(done)
  }

  screens.dedup()
  screens
}

// A consonant goes into the syllable before it, if that has no ending.
fn with_consonant(screen: Str, opening: Int) -> Text {
  var rest = screen
  number = Int(rest.next_back() else ' ') - 0xac00
  if 0 <= number < 11_172 and number % 28 == 0 and as_ending[opening] != 0 {
    return "{rest}{syllable(number / 588, number % 588 / 28, as_ending[opening])}"
  }

  "{screen}{opening_keys[opening]}"
}

// The same, for a reader who types only the opening of each syllable, and no spaces.
pub fn typed_by_openings(title: Str) -> List<Text> {
  var screens = List<Text>(), done = ""
  for c in title.chars {
    if c == ' ' { continue }
    done.push_char(if c is '가'..='힣' { opening_keys[(Int(c) - 0xac00) / 588] } else { c })
    screens.push(done)
  }

  screens
}
