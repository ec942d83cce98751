import ./helpers { disk, room_in, square, title_of }

fn laid_out(text: Str, figures: Str) -> Layout {
  search(title_of(text), room_in(figures), 6).best else panic("the title fits")
}

test "the silhouette's proportions decide the line breaks" {
  (figures, line_ends) = each<(Str, List<Int>)>(
    ("<rect width='100' height='10'/>", [3]),
    ("<rect width='100' height='100'/>", [1, 2, 3]),
  )

  expect laid_out("ONE TWO SIX", figures).lines.map(line => line.end_word) == line_ends
}

test "a title with the silhouette's own proportions is hardly distorted" {
  expect laid_out("I", "<rect width='28' height='100'/>").worst < 1.05
}

test "a layout's score is that of its worst letter" {
  text = title_of("A Pear of Odd Size")
  layout = laid_out("A Pear of Odd Size", each(disk, square))
  var worst = 0.0
  for line in layout.lines {
    for letter in text.letters_in(line.first_word, line.end_word) {
      worst = max(worst, line.band.distortion(line.bounds, letter.bounds))
    }
  }

  expect layout.worst == worst
}

test "nothing fits where there's no room" {
  expect search(title_of("A"), room_in("<rect width='100' height='2'/>"), 6).best is none
}
