// What has been read from a session's connection, and hasn't been handled yet.
import streams { LineReader }

const max_line_bytes = 512  // counting the line's ending

pub type Input {
  bytes: List<u8> = [],
  lines: LineReader = LineReader.new_fail_fast(max_line_bytes),
  has_ended: Bool = false,
}

pub type NextLine = line(Text) | too_long | not_yet | ended

pub fn Input.new() -> Input { Input {} }

pub fn Input.add(edit self, take bytes: List<u8>) { @bytes.append(bytes) }

// Notes that the other end has closed its sending side. The lines that it sent before still count.
pub fn Input.end(edit self) { @has_ended = true }

// An unfinished last line is ignored, since part of an update can look like a whole one.
pub fn Input.next_line(edit self) -> NextLine {
  has_line = @lines.next_from_buffer(edit @bytes, ended: false) catch _ { return :too_long }
  if has_line { return :line(@lines.line().utf8_lossy()) }
  if @has_ended { :ended } else { :not_yet }
}
