// The file that keeps merged pages from one run to the next.
import io
import unicode
import ./progress_format { Header, Label, first_line }
import ./shards { Reply }
import ./warnings

// Where a kept page's line is, without its newline. `shard` is a position in the plan.
pub data Place { shard: Size, at: Size, size: Size }

// `file` is none if the run keeps nothing, and `end` is where its last whole line ends. The pages
// stay on disk. `places` lists those that this batch can use, by query, in the order they were
// merged. `broken` has each query's shards that were caught breaking their order or their bound.
pub type ProgressFile {
  file: io.File? = none,
  header: Header? = none,
  shard_names: List<Text> = [],
  places: Map<Text, List<Place>> = Map(),
  broken: Map<Text, Set<Size>> = Map(),
  end: Size = 0,
  is_failing: Bool = false,
}

pub shared port Progress = ProgressFile {
  begin,
  places_of,
  broken_shards,
  read_page,
  keep,
  note_break,
  has_file,
  has_failed,
}

pub data Refusal { file: Text, reason: RefusalReason }

pub type RefusalReason = in_use | not_progress | damaged(at: Size) | other_plan(fields: Literal)

pub Refusal is Shown {
  fn text(self) -> LogLine {
    match @reason {
      :in_use => "{@file}: another run is using it"
      :not_progress => "{@file}: it isn't a progress file"
      :damaged(at) => "{@file}: it's damaged, in the line at byte {at}"
      :other_plan(fields) => "{@file}: it was made with another {fields}"
    }
  }
}

pub fn without_file() -> ProgressFile { ProgressFile {} }

// Locks the file and checks all of it. It writes nothing, so a file that's refused is as it was.
pub fn open(path: Path, header: Header, queries: [Text], shard_names: [Text]) -> ProgressFile {
  claim never uses files except [files.read, io.open_to_write, io.File.lock]

  file = io.open_to_write(path, durable: false)
  if file.stat().kind is not :file { fail refusal(file, :not_progress) }
  file.lock(wait: 0s) catch io.Error { reason: :busy, .. } { fail refusal(file, :in_use) }

  // Some other file may be huge, and have no newline to stop at.
  opening = file.reader(max_bytes: first_line.size).read_all()
  if not first_line.bytes.starts_with(opening) { fail refusal(file, :not_progress) }

  var end: Size = 0, places = Map.of(queries, query => (query, List<Place>()))
  var broken = Map<Text, Set<Size>>()
  each_whole_line(file, opening.size, (at, line) => {
    if at == first_line.size {
      saved = progress_format.header_in(at, line) else fail refusal(file, :damaged(at))
      if saved != header { fail refusal(file, :other_plan(differences(saved, header))) }
    } else {
      entry = progress_format.entry_in(at, line) else fail refusal(file, :damaged(at))
      (:page(label) | :afresh(label) | :broken(label) | :discard(label)) = entry
      if edit places.get(label.query) is some(of_query)
          and shard_names.find(label.shard) is some(shard) {
        if entry is not :page(_) { of_query.retain(place => place.shard != shard) }
        if entry is :page(_) | :afresh(_) { of_query.push(Place { shard, at, size: line.size }) }
        if entry is :broken(_) { broken.get_or_insert(label.query, Set()).add(shard) }
      }
    }

    end = at + line.size + 1
  })

  ProgressFile { file, header, shard_names, places, broken, end }
}

fn refusal(file: io.File, reason: RefusalReason) -> Refusal { Refusal { file: file.name, reason } }

fn differences(saved: Header, header: Header) -> Literal {
  if saved.page_size == header.page_size { return "index_version" }
  if saved.index_version == header.index_version { return "page_size" }
  "index_version and page_size"
}

// Passes on each line with its offset, apart from a half-written one at the end.
fn each_whole_line<E>(file: io.File, start: Size, handle: fn(Size, [u8]) fails E) {
  size = file.size()
  var at = start, reader = file.reader(at: start)
  while reader.read_until('\n') is some(line) and at + line.size < size {
    handle(at, line)
    at += line.size + 1
  }
}

// Cuts off a half-written end, and starts a file that has no header yet.
fn ProgressFile.begin(edit self) {
  file = @file else return
  {
    if file.size() > @end { file.resize(@end) }
    @add_missing_header()
  } catch e {
    @note_failure(e)
  }
}

fn ProgressFile.add_missing_header(edit self) {
  if @end == 0 and @header is some(header) {
    @append(first_line + progress_format.header_line(first_line.size, header))
  }
}

fn ProgressFile.places_of(self, query: Str) -> List<Place> { @places.get(query) else [] }
fn ProgressFile.broken_shards(self, query: Str) -> Set<Size> { @broken.get(query) else Set() }

// Returns none if the page can't be read back, since the disk or another program has spoiled it.
fn ProgressFile.read_page(edit self, place: Place) -> Reply? {
  file = @file else panic("only a file has places")
  {
    line = file.read_exact(place.at, place.size) else fail file.error(:changed)
    var reply = progress_format.page_in(place.at, line) else fail file.error(:changed)

    // Earlier versions dropped a name's final dot too, but only put ASCII in lower case.
    for edit hit in reply.page.hits { hit.site = unicode.lower_simple(hit.site) }
    reply
  } catch e {
    @note_failure(e)
    none
  }
}

// A page that `is_afresh` replaces its shard's earlier ones. No page is kept after a failure, since
// it could follow a gap.
fn ProgressFile.keep(edit self, query: Str, shard: Size, reply: Reply, is_afresh: Bool) {
  if @file is none or @is_failing { return }

  label = Label { query, shard: @shard_names[shard] }
  line = progress_format.page_line(@end, label, reply, is_afresh)
  place = Place { shard, at: @end, size: line.size - 1 }
  @append(line) catch e { return @note_failure(e) }
  if is_afresh { @places[query].retain(earlier => earlier.shard != shard) }
  @places[query].push(place)
}

// Also discards the shard's pages. This is tried even after a failure, or the next run would
// believe a bound that was broken.
fn ProgressFile.note_break(edit self, query: Str, shard: Size) {
  if @file is none { return }

  @places[query].retain(place => place.shard != shard)
  @broken.get_or_insert(query, Set()).add(shard)
  {
    @add_missing_header()
    @append(progress_format.broken_line(@end, Label { query, shard: @shard_names[shard] }))
  } catch e {
    @note_failure(e)
  }
}

// This doesn't wait or buffer, so once it returns, the line survives a kill.
fn ProgressFile.append(edit self, line: Str) {
  file = @file else panic("there's no file to add to")
  if @is_failing { file.resize(@end) }  // The write that failed may have left part of its line.
  file.write_at(@end, line)
  @end += line.size
}

fn ProgressFile.note_failure(edit self, error: io.Error) {
  if not @is_failing { warnings.progress_lost(error) }
  @is_failing = true
}

fn ProgressFile.has_file(self) -> Bool { @file is not none }
fn ProgressFile.has_failed(self) -> Bool { @is_failing }
