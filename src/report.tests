// A report's words, line by line, without its spacing or its bars.
pub fn plain_lines(text: Str) -> List<Text> {
  text.replace("█", "")
    .lines()
    .map(line => line.words().list().join(" "))
    .filter(line => line != "")
}
