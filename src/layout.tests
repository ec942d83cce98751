import ./helpers { disk, room_in, square, title_of }

fn laid_out(text: Str, figures: Str) -> Layout {
  search(title_of(text), room_in(figures), 6).best else panic("the title fits")
}

test "the silhouette's proportions decide the line breaks" {
  (figures, line_ends) = each<(Str, List<Int>)>(
    ("<rect width='100' height='10'/>", [3]),
    ("<rect width='100' height='100'/>", [1, 2, 3]),
  )

  expect laid_out("ONE TWO SIX", figures).lines.map(line => line.end_word) == line_ends
}

test "a title with the silhouette's own proportions is hardly distorted" {
  expect laid_out("I", "<rect width='28' height='100'/>").worst < 1.05
}

test "a layout's score is that of its worst letter" {
  text = title_of("A Pear of Odd Size")
  layout = laid_out("A Pear of Odd Size", each(disk, square))
  var worst = 0.0
  for line in layout.lines {
    for letter in text.letters_in(line.first_word, line.end_word) {
      worst = max(worst, line.band.distortion(line.bounds, letter.bounds))
    }
  }

  expect layout.worst == worst
}

test "nothing fits where there's no room" {
  expect search(title_of("A"), room_in("<rect width='100' height='2'/>"), 6).best is none
}

test "no word is tucked away in a tail" {
  whale = "<ellipse cx='40' cy='55' rx='40' ry='22'/><rect x='78' y='10' width='20' height='9'/>"
  space = room_in(whale)
  found = search(title_of("Twenty Thousand Leagues"), space, 12).best else panic("it fits")
  expect found.lines.all(line => line.band.upper.right < 80.0)
  expect found.lines.sum(line => line.band.area) > 0.65 * space.area()
}

test "a silhouette that can't be filled still gets its title" {
  bars = "<path d='M0 0h20v99H0Z M26 0h20v99H26Z M52 0h20v99H52Z M78 0h20v99H78Z'/>"
  expect laid_out("IN A BAR", bars).worst < 3.0
}
