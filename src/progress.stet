// Keeps merged pages from one run to the next, in a file.
import io
import ./progress_format { Entry, Header, Label, first_line }
import ./shards { Reply }
import ./warnings

// Where a kept page's line is, without its newline. `shard` is a position in the plan.
pub data Place { shard: Size, at: Size, size: Size }

// What a search asks of the progress file. No operation waits, so a page can be merged and kept in
// one step.
pub port Progress {
  places_of(query: Str) readonly -> List<Place>
  broken_shards(query: Str) readonly -> Set<Size>

  // Returns none if the page can't be read back, since the disk or another program has spoiled it.
  read_page(place: Place) -> Reply?

  // A page that `is_starting_over` replaces its shard's earlier ones.
  keep(query: Str, shard: Size, reply: Reply, is_starting_over: Bool)

  // Also discards the shard's pages.
  note_break(query: Str, shard: Size)
}

// For a run without --progress, which remembers nothing from one search to the next.
pub data NoProgress {}

pub NoProgress is Progress {
  fn places_of(self, _query: Str) -> List<Place> { [] }
  fn broken_shards(self, _query: Str) -> Set<Size> { Set() }
  fn read_page(self, _place: Place) -> Reply? { none }
  fn keep(self, _query: Str, _shard: Size, _reply: Reply, _is_starting_over: Bool) {}
  fn note_break(self, _query: Str, _shard: Size) {}
}

// What the file's lines come to for one query. The pages stay on disk, and `places` lists them in
// the order they were merged. `broken` has the shards that were caught breaking their order or
// their bound. There's a method for each kind of line, whether it's being read or written.
type KeptPages { places: List<Place> = [], broken: Set<Size> = Set() }

fn KeptPages.add_page(edit self, place: Place) { @places.push(place) }
fn KeptPages.discard(edit self, shard: Size) { @places.retain(place => place.shard != shard) }

fn KeptPages.start_over(edit self, first_page: Place) {
  @discard(first_page.shard)
  @add_page(first_page)
}

fn KeptPages.add_break(edit self, shard: Size) {
  @discard(shard)
  @broken.add(shard)
}

// `end` is where the file's last whole line ends, and `kept` has each of this batch's queries.
pub shared type ProgressFile {
  file: io.File,
  header: Header,
  shard_names: List<Text>,
  kept: Map<Text, KeptPages>,
  end: Size,
  is_failing: Bool = false,
}

pub data Refusal { file: Text, reason: RefusalReason }

pub type RefusalReason = in_use | not_progress | damaged(at: Size) | other_plan(fields: Literal)

pub Refusal is Shown {
  fn text(self) -> LogLine {
    match @reason {
      :in_use => "{@file}: another run is using it"
      :not_progress => "{@file}: it isn't a progress file"
      :damaged(at) => "{@file}: it's damaged, in the line at byte {at}"
      :other_plan(fields) => "{@file}: it was made with another {fields}"
    }
  }
}

// Locks the file and checks all of it. It writes nothing, so a file that's refused is as it was.
pub fn open(path: Path, header: Header, queries: [Text], shard_names: [Text]) -> ProgressFile {
  claim never uses files except [files.read, io.open_to_write, io.File.lock]

  file = open_and_lock(path)
  var kept = Map.of(queries, query => (query, KeptPages {}))
  end = each_entry(file, header, (entry, at, size) => {
    (:page(label) | :start_over(label) | :broken(label) | :discard(label)) = entry
    edit pages = kept.get(label.query) else return
    shard = shard_names.find(label.shard) else return
    match entry {
      :page(_) => pages.add_page(Place { shard, at, size })
      :start_over(_) => pages.start_over(Place { shard, at, size })
      :broken(_) => pages.add_break(shard)
      :discard(_) => pages.discard(shard)
    }
  })

  ProgressFile { file, header, shard_names, kept, end }
}

fn open_and_lock(path: Path) -> io.File {
  file = io.open_to_write(path, durable: false)
  if file.stat().kind is not :file { fail refusal(file, :not_progress) }
  file.lock(wait: 0s) catch io.Error { reason: :busy, .. } { fail refusal(file, :in_use) }
  file
}

// Checks every line, and passes on each entry with its offset and its size. Returns where the last
// whole line ends, or 0 if the file has no header yet.
fn each_entry(file: io.File, header: Header, handle: fn(Entry, Size, Size)) -> Size {
  // Some other file may be huge, and have no newline to stop at.
  opening = file.reader(max_bytes: first_line.size).read_all()
  if not first_line.bytes.starts_with(opening) { fail refusal(file, :not_progress) }

  var end: Size = 0
  each_whole_line(file, opening.size, (at, line) => {
    if at == first_line.size {
      check_header(file, line, header)
    } else {
      entry = progress_format.entry_in(at, line) else fail refusal(file, :damaged(at))
      handle(entry, at, line.size)
    }

    end = at + line.size + 1
  })

  end
}

fn check_header(file: io.File, line: [u8], header: Header) {
  at = first_line.size
  saved = progress_format.header_in(at, line) else fail refusal(file, :damaged(at))
  if saved != header { fail refusal(file, :other_plan(differences(saved, header))) }
}

fn refusal(file: io.File, reason: RefusalReason) -> Refusal { Refusal { file: file.name, reason } }

fn differences(saved: Header, header: Header) -> Literal {
  if saved.page_size == header.page_size { return "index_version" }
  if saved.index_version == header.index_version { return "page_size" }
  "index_version and page_size"
}

// Passes on each line with its offset, apart from a half-written one at the end.
fn each_whole_line<E>(file: io.File, start: Size, handle: fn(Size, [u8]) fails E) {
  size = file.size()
  var at = start, reader = file.reader(at: start)
  while reader.read_until('\n') is some(line) and at + line.size < size {
    handle(at, line)
    at += line.size + 1
  }
}

// Cuts off a half-written end, and starts a file that has no header yet.
pub fn ProgressFile.begin(edit self) {
  {
    if @file.size() > @end { @file.resize(@end) }
    @add_missing_header()
  } catch e {
    @note_failure(e)
  }
}

pub fn ProgressFile.has_failed(self) -> Bool { @is_failing }

pub ProgressFile is Progress {
  fn places_of(self, query: Str) -> List<Place> { @kept[query].places }
  fn broken_shards(self, query: Str) -> Set<Size> { @kept[query].broken }

  fn read_page(edit self, place: Place) -> Reply? {
    {
      line = @file.read_exact(place.at, place.size) else fail @file.error(:changed)
      var reply = progress_format.page_in(place.at, line) else fail @file.error(:changed)
      for edit hit in reply.page.hits { hit.site = shards.key_of_kept_site(hit.site) }
      reply
    } catch e {
      @note_failure(e)
      none
    }
  }

  // No page is kept after a failure, since it could follow a gap.
  fn keep(edit self, query: Str, shard: Size, reply: Reply, is_starting_over: Bool) {
    if @is_failing { return }

    label = Label { query, shard: @shard_names[shard] }
    line = progress_format.page_line(@end, label, reply, is_starting_over)
    place = Place { shard, at: @end, size: line.size - 1 }
    @append(line) catch e { return @note_failure(e) }
    if is_starting_over { @kept[query].start_over(place) } else { @kept[query].add_page(place) }
  }

  // This is tried even after a failure, or the next run would believe a bound that was broken.
  fn note_break(edit self, query: Str, shard: Size) {
    @kept[query].add_break(shard)
    {
      @add_missing_header()
      @append(progress_format.broken_line(@end, Label { query, shard: @shard_names[shard] }))
    } catch e {
      @note_failure(e)
    }
  }
}

fn ProgressFile.add_missing_header(edit self) fails io.Error {
  if @end == 0 {
    @append(first_line + progress_format.header_line(first_line.size, @header))
  }
}

// This doesn't wait or buffer, so once it returns, the line survives a kill.
fn ProgressFile.append(edit self, line: Str) fails io.Error {
  if @is_failing { @file.resize(@end) }  // The write that failed may have left part of its line.
  @file.write_at(@end, line)
  @end += line.size
}

fn ProgressFile.note_failure(edit self, error: io.Error) {
  if not @is_failing { warnings.progress_lost(error) }
  @is_failing = true
}
