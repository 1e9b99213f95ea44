fn numbers_in(text: Str) -> List<List<F64>> { Sheet(text).rows().map(row => row.numbers) }
fn header_of(contents: [u8]) -> List<Text> { Sheet(contents).header.map(line => line.text) }

test "every rig's way of writing a row means the same" {
  row = each(
    "1000.5 -1.25 30",
    "1000,5\t-1,25\t30",
    "  1000,50   -1,25  +30,0  ",
    "1000,5\t-1,25\t30\t",
    "1000,5;-1,25;30",
    "1000,5;-1,25;30;\t ",
    "1000.5; -1.25; 30;",
    "1000.5,-1.25,30",
    "1000.5, -1.25, 30",
    "1000.5 ,-1.25 ,30",
    "1,0005E+03 -1,25E0 3e1",
  )
  expect numbers_in("Serial: 1\r\n{row}\r\n\r\n") == [[1000.5, -1.25, 30.0]]
}

test "whole numbers between commas are separate cells" {
  expect numbers_in(each("20,1,5", "20, 1, 5", "20 ,1 ,5")) == [[20.0, 1.0, 5.0]]
}

test "a damaged row is refused, and not skipped" {
  row = each("3O 0 0", "30 NaN 0", "30 inf 0", "30;;0", "30", "1.000,5 0 0", "END")
  expect numbers_in("20 0 0\n{row}\n40 0 0") fails BadRow { line: 2, fault: :not_numbers }
}

test "a thousands separator isn't taken for a decimal mark" {
  expect numbers_in("1.000 0,5 0") fails BadRow { line: 1, fault: :mixed_marks }
  expect numbers_in("900 0,5 0\n1.000 1 0") fails BadRow { line: 2, fault: :mixed_marks }
}

test "a row that's cut off after a decimal comma isn't taken for two cells" {
  expect numbers_in("900,5 0,1\n1000,5") fails BadRow { line: 2, fault: :mixed_marks }
}

test "the header has what's above the numbers, and comments from anywhere" {
  expect header_of("2027-01-08\n1/12 octave\n20 0 0\n* late\n30 0 0")
    == ["2027-01-08", "1/12 octave", "* late"]
}

test "Danish letters are read from UTF-8 and from Latin-1" {
  expect header_of("\u{feff}Målestand: Ø") == ["Målestand: Ø"]
  expect header_of(['M', 0xe5, 'l', ' ', 0xd8]) == ["Mål Ø"]
}

test "whichever cell is blank, a row after the first isn't skipped" {
  var cells: List<Str> = ["30", "1.5", "9"]
  cells.truncate(each(2, 3))
  separator = each(" ", "\t", ";", "; ", ",", ", ")
  end = if separator == ";" { each("", ";") } else { "" }
  whole = "{cells.join(separator)}{end}"
  cells[each(0..cells.size)] = ""
  expect Sheet("{whole}\n{cells.join(separator)}{end}").body.size == 2
}

test "a semicolon still begins a comment among rows that have semicolons" {
  comment = each(";30;1;9", "; 30 1 9", ";;", ";2027", "; gain;20")
  expect numbers_in("20;0;0\n{comment}\n40;0;0") == [[20.0, 0.0, 0.0], [40.0, 0.0, 0.0]]
}
