// The file that keeps merged pages from one run to the next.
import io
import ./progress_format { Header, first_line }
import ./warnings

// `file` is none if the run keeps nothing. `end` is where its last whole line ends.
pub type ProgressFile { file: io.File?, header: Header?, end: Size = 0, is_failing: Bool = false }

pub shared port Progress = ProgressFile { begin, has_failed }

pub data Refusal { file: Text, reason: RefusalReason }

pub type RefusalReason = in_use | not_progress | damaged(at: Size) | other_plan(fields: Literal)

pub Refusal is Shown {
  fn text(self) -> LogLine {
    match @reason {
      :in_use => "{@file}: another run is using it"
      :not_progress => "{@file}: it isn't a progress file"
      :damaged(at) => "{@file}: it's damaged, in the line at byte {at}"
      :other_plan(fields) => "{@file}: it was made with another {fields}"
    }
  }
}

pub fn without_file() -> ProgressFile { ProgressFile { file: none, header: none } }

// Locks the file and checks all of it. It writes nothing, so a file that's refused is as it was.
pub fn open(path: Path, header: Header) -> ProgressFile {
  file = io.open_to_write(path, durable: false)
  file.lock(wait: 0s) catch io.Error { reason: :busy, .. } { fail refusal(file, :in_use) }

  // Some other file may be huge, and have no newline to stop at.
  opening = file.reader(max_bytes: first_line.size).read_all()
  if not first_line.bytes.starts_with(opening) { fail refusal(file, :not_progress) }

  var end: Size = 0
  each_whole_line(file, opening.size, (at, line) => {
    if at == first_line.size {
      saved = progress_format.header_in(at, line) else fail refusal(file, :damaged(at))
      if saved != header { fail refusal(file, :other_plan(differences(saved, header))) }
    } else {
      _ = progress_format.entry_in(at, line) else fail refusal(file, :damaged(at))
    }

    end = at + line.size + 1
  })

  ProgressFile { file, header, end }
}

fn refusal(file: io.File, reason: RefusalReason) -> Refusal { Refusal { file: file.name, reason } }

fn differences(saved: Header, header: Header) -> Literal {
  if saved.page_size == header.page_size { return "index_version" }
  if saved.index_version == header.index_version { return "page_size" }
  "index_version and page_size"
}

// Passes on each line with its offset, apart from a half-written one at the end.
fn each_whole_line<E>(file: io.File, start: Size, handle: fn(Size, [u8]) fails E) {
  size = file.size()
  var at = start, reader = file.reader(at: start)
  while reader.read_until('\n') is some(line) and at + line.size < size {
    handle(at, line)
    at += line.size + 1
  }
}

// Cuts off a half-written end, and starts a file that has no header yet.
fn ProgressFile.begin(edit self) {
  (some(file), some(header)) = (@file, @header) else return
  {
    if file.size() > @end { file.resize(@end) }
    if @end == 0 {
      opening = first_line + progress_format.header_line(first_line.size, header)
      file.write_at(0, opening)
      @end = opening.size
    }
  } catch e {
    @note_failure(e)
  }
}

fn ProgressFile.note_failure(edit self, error: io.Error) {
  if not @is_failing { warnings.progress_lost(error) }
  @is_failing = true
}

fn ProgressFile.has_failed(self) -> Bool { @is_failing }
