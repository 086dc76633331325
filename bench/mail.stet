// Made-up mail, in which every message is different.
import random { Rng }
import ../demo/inbox { Message }

// The commoner letters are repeated.
const latin = "eeeeeeeeeeeetttttttttaaaaaaaaoooooooiiiiiiinnnnnnnsssssshhhhhhrrrrrrddddllllcccuuummwwffggyyppbvkjxqz"

const cyrillic =
  "ооооооооооееееееееаааааааиииииииннннннттттттсссссррррввввллллкккмммдддппууяяыьгзбчйхжшюцщэф"

const greek = "αααααααααοοοοοοοιιιιιιεεεεεεττττττσσσνννννηηηυυυρρρρππππκκκκμμμλλωδγχθφβξζψάέίόήςς"
const accented = "éèêàäçñöøüåÉÖ"
const capitals_and_digits = "ABCDEFGHIJKLMNOPQRSTUVWXYZ0123456789"

pub fn crowded_mail(count: Size) -> List<Message> {
  var rng = random.new(11)
  alphabets = [
    Alphabet.new(latin, capitals_and_digits, accented),
    Alphabet.new(cyrillic, "АБВГДЕЖЗИКЛМНОПРСТУФШЯ", "ъ"),
    Alphabet.new(greek, "ΑΒΓΔΕΘΚΛΜΝΟΠΣΤΦΩ", "ύώ"),
  ]

  List.filled_by(count, row => {
    alphabet = alphabets[if rng.below(10) > 0 { 0 } else { 1 + rng.below(2) }]
    Message {
      sender: words(edit rng, alphabet, 5 + rng.below(26)),
      subject: words(edit rng, alphabet, 20 + rng.below(581)),
      date: "{["Jan", "May", "Aug", "Dec"][row / 500 % 4]} {1 + rng.below(31)}",
      is_unread: rng.below(4) == 0,
    }
  })
}

data Alphabet { letters: List<Char>, initials: List<Char>, rare: List<Char> }

fn Alphabet.new(letters: Str, initials: Str, rare: Str) -> Alphabet {
  Alphabet { letters: letters.char_list(), initials: initials.char_list(), rare: rare.char_list() }
}

fn words(edit rng: Rng, alphabet: Alphabet, length: Size) -> Text {
  var text = "", left_in_word = 2 + rng.below(7), is_initial = true
  for _ in 0..length {
    if left_in_word == 0 {
      text.push(' ')
      (left_in_word, is_initial) = (1 + rng.below(9), rng.below(6) == 0)
      continue
    }

    choices = if is_initial {
      alphabet.initials
    } else if rng.below(60) == 0 {
      alphabet.rare
    } else {
      alphabet.letters
    }

    text.push_char(choices[rng.below(choices.size)])
    (left_in_word, is_initial) = (left_in_word - 1, false)
  }

  text
}
