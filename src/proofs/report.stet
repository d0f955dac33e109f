part of report

proof fn add_line(text: [u8], line: [u8]) {
  require text.is_empty() or text.ends_with("\n")
  require not line.has('\n')
  claim (text + line + "\n").parts('\n')
    == text.parts('\n')[..text.parts('\n').size - 1] + [line, []]
}
