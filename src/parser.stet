// Reads a profile's heights, and refuses it if one seems to be missing.
import ./hundredths
import ./terrain { Height, Heights, max_samples }

const no_data = -999_900  // centimetres: some elevation data marks a gap with -9999 m
const indent = ascii_set(" \t")

// The signs that a height is missing.
pub table Gap | reason: Str {
  error_cell  | "or else a comment needs a space after its #"
  blank_line  | "since the line is blank"
  no_data     | "since -9999 marks a gap in the data"
}

pub type ProfileError =
  | not_a_height(line: Int)
  | out_of_range(line: Int)
  | missing(line: Int, Gap)
  | too_short
  | too_long

pub fn ProfileError.message(self) -> Text {
  match self {
    :not_a_height(line) => "line {line}: expected one height in metres"
    :out_of_range(line) => "line {line}: a height must be from -10000 to 10000 metres"
    :missing(line, gap) => "line {line}: a height seems to be missing, {gap.reason}"
    :too_short => "a profile needs at least two heights"
    :too_long => "a profile can have at most {max_samples.with_commas()} heights"
  }
}

// Takes a profile a line at a time, so that only its heights are kept, however long the input is.
pub type Parser {
  heights: List<Height>,
  line_number: Int,
  first_blank: Int?,  // the first blank line after a height, which is a gap if another follows
  accepted: ProofOnly<List<List<u8>>>,
}
  // No height is missing from the lines that it has accepted.
  claim every line in @accepted { not is_error_cell(line) and not is_no_data(line) }
  claim not has_blank_between_heights(@accepted)

  // It notices any blank line that follows a height.
  claim every line in @accepted {
    if has_height(line) { @heights.size > 0 }
  }
  claim every i, line in @accepted {
    if @first_blank is none and line.trim().size == 0 {
      every before in 0..i { not has_height(@accepted[before]) }
    }
  }

// These four say what a missing height looks like, for the claims above. The code doesn't use them.

// Such as a spreadsheet's #N/A.
spec fn is_error_cell(line: [u8]) -> Bool {
  any i in 0..line.size - 1 {
    line[i] == '#'
      and line[i + 1] is 'A'..='Z' | 'a'..='z'
      and every j in 0..i { line[j] is ' ' | '\t' }
  }
}

// A proof's lists have no size limit, but every real line passes the test of its size.
spec fn is_no_data(line: [u8]) -> Bool {
  word = line.cut('#').0.trim()
  word.size <= Size.max_items()
    and word.to_float() is some(number)
    and hundredths.checked_of(number) == -999_900
}

spec fn has_height(line: [u8]) -> Bool { line.cut('#').0.trim().size > 0 }

spec fn has_blank_between_heights(lines: [List<u8>]) -> Bool {
  any i, line in lines {
    line.trim().size == 0
      and any before in 0..i { has_height(lines[before]) }
      and any after in i + 1..lines.size { has_height(lines[after]) }
  }
}

pub fn Parser.new() -> Parser {
  Parser { heights: [], line_number: 0, first_blank: none, accepted: proof_only([]) }
}

// A line has one height in metres. Comments are skipped, and so are blank lines at either end. A
// line that may stand for a missing height is refused, since skipping it would move the hills.
pub fn Parser.add(edit self, line: [u8]) {
  claim if succeeds { @accepted == old @accepted + [line] }

  @line_number += 1
  if line[line.skip(0, indent)..] is ['#', next, ..] and next.is_letter() {
    fail ProfileError.missing(@line_number, :error_cell)
  }

  word = line.cut('#').0.trim()
  if not word.is_empty() {
    number = word.to_float() else fail ProfileError.not_a_height(@line_number)
    rounded = hundredths.checked_of(number) else fail ProfileError.out_of_range(@line_number)
    height = Height.of(rounded) else fail ProfileError.out_of_range(@line_number)
    if @first_blank is some(blank) { fail ProfileError.missing(blank, :blank_line) }
    if height == no_data { fail ProfileError.missing(@line_number, :no_data) }
    if @heights.size == max_samples { fail ProfileError.too_long }
    @heights.push(height)
  } else if line.trim().is_empty() and not @heights.is_empty() {
    @first_blank = @first_blank else @line_number
  }

  @accepted = proof_only(@accepted + [line])
}

pub fn Parser.finish(take self) -> Heights {
  if @heights.size < 2 { fail ProfileError.too_short }
  @heights
}
