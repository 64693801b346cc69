// Finds the tilt of full pages of text within the time allowed, and reads every line back.

import ragged { Extent, Item, Tilt }
import random
import tasks

const line_count = 100
const words_per_line = 50
const word_count = line_count * words_per_line

// A search takes some 50 ms.
const limits = tasks.Limits { cpu: :total(1s) }

// The words are numbered in reading order, and each is a little off its line.
fn scanned_page(tilt: Tilt) -> List<Item<Int>> {
  var rng = random.new(1)
  var words = List.filled_by(word_count, number => {
    across = number % words_per_line * 100 + rng.below(20)
    down = number / words_per_line * 30 + rng.below(5)
    (x, y) = (across - tilt * down / 1000, down + tilt * across / 1000)
    Item { value: number, x: Extent.between(x - 35, x + 35), y: Extent.between(y - 10, y + 10) }
  })

  rng.shuffle(edit words)
  words
}

fn read_page(tilt: Tilt) {
  words = scanned_page(tilt)
  start = Clock.monotonic()
  found = tasks.isolated(limits: limits, () => ragged.find_tilt(words, 10, limit: 100)) catch stop {
    panic("a tilt of {tilt}: {stop}")
  }

  Console.print("a tilt of {tilt}: {(Clock.monotonic() - start).ms()} ms")
  if found != tilt { panic("found {found} in place of {tilt}") }

  lines = ragged.rows(words, 10, found).map(row => row.map(entry => entry.item.value))
  expected = List.filled_by(line_count, line => {
    List.filled_by(words_per_line, at => line * words_per_line + at)
  })

  if lines != expected { panic("the lines are wrong at a tilt of {tilt}") }
}

fn main() {
  for tilt in [0, 17, -17, 100, -100] { read_page(tilt) }
}
