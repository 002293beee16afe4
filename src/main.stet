// The commands. This module, with its part saving.stet, does all of the program's input and output.
part saving

import cli
import file_changes
import file_details
import io
import system
import ./geometry { Geometry }
import ./layout { Layout }
import ./mover { Mover, Route }
import ./numbers { Address }
import ./options { Command }
import ./packer { Packer }
import ./pages { Pages, covers, is_named }
import ./pointers
import ./report
import ./survey { Survey }
import ./table_file { Table }

// A whole number of pages of any size, which is small enough to stay in the processor's cache.
const chunk_size = 4 * geometry.max_page_size

type Misuse = address_too_wide | image_too_high | no_such_page(Size) | output_is_input

Misuse is Shown {
  fn text(self) -> LogLine {
    match self {
      :address_too_wide => "the address doesn't fit in a 4-byte pointer"
      :image_too_high => "the image doesn't fit at --to, since its pointers couldn't reach its end"
      :no_such_page(page) => "the image has no page {page}"
      :output_is_input => "--out would overwrite an input"
    }
  }
}

type WrongSize { expected: Size, actual: Size }

WrongSize is Shown {
  fn text(self) -> LogLine {
    "the image has {@actual} bytes, but the table is for one of {@expected}"
  }
}

type NeedsChecksums = several_origins | finish | check

NeedsChecksums is Shown {
  fn text(self) -> LogLine {
    what: LogLine = match self {
      :several_origins => "moving from differing --from addresses"
      :finish => "--finish"
      :check => "check"
    }

    "{what} needs checksums, and the table was packed with --no-checksums"
  }
}

// Files may be read anywhere. They're only written by `io.save_or_print`, `io.update` and
// `save_like`, each of which replaces all of a file or leaves it as it was.
claim never uses files except [files.read, io.save_or_print, io.update, save_like]

fn main() -> u8 {
  command = cli.read<Command>("reloc") catch e { return cli.report(e) }
  run(command) catch failure {
    return match failure {
      Misuse(e) => io.report(2, "reloc: {e}")
      io.Error(e) => io.report(3, "reloc: {e}")
      else => io.report(1, "reloc: {failure}")
    }
  }
}

// Returns the exit code.
fn run(command: Command) -> u8 {
  match command {
    :pack(image, list, settings) => pack(image.path(), list.path(), settings)
    :move(image, table, settings) => move(image.path(), table.path(), settings)
    :check(image, table, settings) => return check(image.path(), table.path(), settings)
    :list(table) => list_pointers(table.path())
    :show(table, settings) => show(table.path(), settings.pages)
  }

  0
}

// Reads the list from standard input if it has no path.
fn pack(image_path: Path, list_path: Path?, settings: options.Pack) {
  // Nothing is saved until the list has been accepted, and the table has been read back.
  claim before io.save_or_print(_, _) { Packer.finish returned _ }
  claim before Packer.finish(_, base) { base == settings.base.value }
  claim before Packer.new(_, _, keeps_null) { keeps_null == settings.keep_null }

  check_address(settings.base, settings.pointer_size)
  check_not_input(settings.out.path(), image_path)
  check_not_input(settings.out.path(), list_path else "/dev/stdin")

  image = io.open(image_path)
  table = image.fail_if_changed(() => {
    shape = Geometry {
      image_size: image.size(),
      page_size: settings.page_size,
      pointer_size: settings.pointer_size,
    }

    var collector = pointers.Collector(shape)
    io.reader_or_stdin(list_path).each_line(line => collector.add_line(line))

    var packer = Packer(
      collector.finish(),
      has_checksums: not settings.no_checksums,
      keeps_null: settings.keep_null,
    )
    each_chunk(image, 0, shape.image_size, (_, edit chunk) => {
      for page in chunk.chunks(shape.page_size) { packer.add_page(page) }
    })

    packer.finish(settings.base.value)
  })

  io.save_or_print(settings.out.path(), add => add(table))
}

fn move(image_path: Path, table_path: Path, settings: options.Move) {
  claim before Mover.new(used_table, route, _) { is_route_of(settings, used_table, route) }

  // Each byte of the image is going to an address that its pointers can hold.
  claim before Mover.new(used_table, _, _) {
    settings.to.value + used_table.geometry.image_size
      <= if used_table.geometry.pointer_size == 4 { 1 << 32 } else { 1 << 64 }
  }

  // It moves the pages that any --pages names, or all of them if there's none.
  claim before Mover.new(used_table, _, moved) {
    every page in 0..used_table.geometry.page_count() {
      covers(moved.ranges, page) == (settings.pages.is_empty() or is_named(settings.pages, page))
    }
  }

  // A page that's refused is never passed over.
  claim if succeeds { Mover.move_chunk never failed }

  bytes = io.read(table_path)
  table = table_file.read(bytes)
  for address in settings.from + [settings.to] {
    check_address(address, table.geometry.pointer_size)
  }

  if not table.geometry.fits_at(settings.to.value) { fail Misuse.image_too_high }
  chosen = chosen_pages(settings.pages, table.geometry)
  var mover = Mover(table, route_of(settings, table), chosen)

  out = settings.out else return move_in_place(image_path, table.geometry, edit mover)
  check_not_input(out.path(), image_path)
  check_not_input(out.path(), table_path)
  written = if settings.extract { chosen } else { Pages.all(table.geometry.page_count()) }
  move_to_file(image_path, table.geometry, written, out.path(), edit mover)
}

fn route_of(settings: options.Move, table: Table) -> Route {
  claim if succeeds { is_route_of(settings, table, result) }
  claim fails
    == (not table.has_checksums
      and (settings.finish or any a in settings.from, b in settings.from { a != b }))

  var from = settings.from.map(address => table.distance_to(address.value))
  if from.is_empty() { from.push(0) }
  if not table.has_checksums and from.any(other => other != from[0]) {
    fail NeedsChecksums.several_origins
  }

  // A page that's moved from --to stays as it is.
  to = table.distance_to(settings.to.value)
  if settings.finish {
    if not table.has_checksums { fail NeedsChecksums.finish }
    from.push(to)
  }

  Route { from, to }
}

// Whether a route leads to --to, from each --from, or from the base if there's none, and with
// --finish from --to as well.
spec fn is_route_of(settings: options.Move, table: Table, route: Route) -> Bool {
  table.base +% route.to == settings.to.value and every distance: u64 {
    route.from.has(distance)
      == (settings.from.any(address => address.value == table.base +% distance)
        or (settings.from.is_empty() and distance == 0)
        or (settings.finish and distance == route.to))
  }
}

// Streams the written pages, and reads no others.
fn move_to_file(image_path: Path, shape: Geometry, written: Pages, out: Path, edit mover: Mover) {
  image = io.open(image_path)
  save_copy(out, image, add => image.fail_if_changed(() => {
    read_pages(image, shape, written, (offset, edit chunk) => {
      mover.move_chunk(offset, edit chunk)
      add(chunk)
    })
  }))
}

// This replaces the whole file, since a crash in a write to the file itself could leave a page half
// moved, which nothing could repair. Runs on the same image take turns.
fn move_in_place(image_path: Path, shape: Geometry, edit mover: Mover) {
  io.update(image_path, found => {
    var image = copy (found else fail io.error(image_path, :missing))
    check_size(image.size, shape)
    mover.move_chunk(0, edit image)
    image
  })
}

// Returns the exit code, which is 0 if all the counted pages stand at the first address.
fn check(image_path: Path, table_path: Path, settings: options.Check) -> u8 {
  claim never uses files except [files.read]

  bytes = io.read(table_path)
  table = table_file.read(bytes)
  for address in settings.at { check_address(address, table.geometry.pointer_size) }
  chosen = chosen_pages(settings.pages, table.geometry)
  if not table.has_checksums { fail NeedsChecksums.check }
  table.check_start(chosen)

  var survey = Survey(table, settings.at)
  image = io.open(image_path)
  image.fail_if_changed(() => {
    read_pages(
      image,
      table.geometry,
      chosen,
      (offset, edit chunk) => survey.add_chunk(offset, chunk),
    )
  })

  io.with_stdout(add => add(survey.report()))
  if survey.is_all_at_first() { 0 } else { 1 }
}

fn list_pointers(table_path: Path) {
  bytes = io.read(table_path)
  table = table_file.read(bytes)
  var layout = Layout(table.geometry.pointer_size), lines = ""
  io.with_stdout(add => {
    for page in 0..table.geometry.page_count() {
      table.decode_page(page, edit layout)
      lines.clear()
      for start in layout.starts { lines.add("{page * table.geometry.page_size + start}\n") }
      add(lines)
    }
  })
}

fn show(table_path: Path, named: [Pages]) {
  bytes = io.read(table_path)
  table = table_file.read(bytes)
  chosen = named_pages(named, table.geometry)
  io.with_stdout(add => {
    add(report.summary(table))
    for range in chosen.ranges {
      for page in range.first..=range.last { add(report.page_program(table, page)) }
    }
  })
}

fn chosen_pages(named: [Pages], shape: Geometry) -> Pages {
  if named.is_empty() { Pages.all(shape.page_count()) } else { named_pages(named, shape) }
}

fn named_pages(named: [Pages], shape: Geometry) -> Pages {
  claim if succeeds {
    every page: Size { covers(result.ranges, page) == is_named(named, page) }
  }

  chosen = Pages.union(named)
  if chosen.ranges.last() is some(range) and range.last >= shape.page_count() {
    fail Misuse.no_such_page(range.last)
  }

  chosen
}

fn check_size(image_size: Size, shape: Geometry) {
  if image_size != shape.image_size {
    fail WrongSize { expected: shape.image_size, actual: image_size }
  }
}

fn check_address(address: Address, pointer_size: geometry.PointerSize) {
  if not geometry.can_hold(pointer_size, address.value) { fail Misuse.address_too_wide }
}

// A terminal or a socket may be both, since writing to one loses nothing.
fn check_not_input(out: Path, input: Path) {
  if io.stat(input)?.kind is some(:char_device | :socket) { return }
  if io.is_same_file(out, input) { fail Misuse.output_is_input }
}

// Checks the image's size, and passes on the chosen pages in pieces, each with its offset.
fn read_pages<E>(
  image: io.File,
  shape: Geometry,
  chosen: Pages,
  visit: fn(Size, edit [u8]) fails E,
) {
  check_size(image.size(), shape)
  for range in chosen.ranges {
    end = min((range.last + 1) * shape.page_size, shape.image_size)
    each_chunk(image, range.first * shape.page_size, end, visit)
  }
}

// Passes on the bytes from start to end in pieces, each with its offset.
fn each_chunk<E>(file: io.File, start: Size, end: Size, visit: fn(Size, edit [u8]) fails E) {
  var buffer = List.filled(min(chunk_size, end - start), u8(0))
  for at in start..end by chunk_size {
    edit chunk = buffer[..min(chunk_size, end - at)]
    if file.read_at(at, edit chunk) < chunk.size { fail file.error(:changed) }
    visit(at, edit chunk)
  }
}
