// The database's folder, and the only module that writes files.
//
//   catalog        lists the tables and their files, and reserves question numbers
//   table-DIGEST   holds one table with its index, and is never changed
//   session        holds the examples, the questions and the candidates
//
// A change writes new table files and then replaces the catalog, which is the moment that it takes
// effect. Each file starts with a tag and the SHA-256 digest of the rest.
import bytes { Bytes }
import codec
import file_trees
import io
import sha256
import ./database { Database, are_sound }
import ./hints { invocation }
import ./refusal { refusal }
import ./session { Fingerprint, Session }
import ./tables { Table, is_same_name }

const format_tag = "qfe1"
const digest_size = 32
const catalog_file = "catalog"
const session_file = "session"
const table_prefix = "table-"

// Question numbers are reserved this many at a time, so that few answers have to save the catalog.
const number_block = 100

data Entry { name: Text, file: Text }

data Catalog {
  entries: List<Entry> = [],
  reserved_numbers: Size = 0,  // No question has a higher number, even if its session is lost.
}

Catalog is Bytes { is_saved = true }

// A file that's missing, or isn't what was written.
pub data Damaged { file: Text }

// Other runs wait for as long as a Store is open.
pub type Store { folder: Path, lock: io.Lock, catalog: Catalog }
  claim every method { @catalog.reserved_numbers >= old @catalog.reserved_numbers }

// Opens a database that has at least one table.
pub fn Store.open(folder: Path) -> Store {
  no_tables =
    refusal("there are no tables yet, so start with: {invocation(folder)} import TABLE FILE")
  if not io.exists(folder) { fail no_tables }

  store = lock_folder(folder)
  if store.catalog.entries.is_empty() { fail no_tables }
  store
}

pub fn Store.open_or_create(folder: Path) -> Store {
  io.make_folders(folder)
  var store = lock_folder(folder)

  // Once there's a catalog, this would pass for a damaged session and be replaced.
  if not io.exists("{folder}/{catalog_file}") {
    _ = store.read_session() catch Damaged(_) {
      fail refusal("the folder has a file called session that isn't ours, so choose another folder")
    }
  }

  // The catalog comes before any table file, so table files without one are a sign of damage.
  if store.catalog.entries.is_empty() { store.save_catalog(store.catalog) }
  store
}

pub fn Store.has_table(self, name: Str) -> Bool {
  @catalog.entries.any(entry => is_same_name(entry.name, name))
}

pub fn Store.read_table(self, name: Str) -> Table { @read_entry(@entry(name)) }

// Doesn't read the named tables, so that a damaged one can still be replaced.
pub fn Store.read_other_tables(self, names: [Text]) -> List<Table> {
  @other_entries(names).map(entry => @read_entry(entry))
}

pub fn Store.read_database(self) -> Database {
  Database(@catalog.entries.map(entry => @read_entry(entry)))
}

// Adds each table, or replaces the one with its name, unless that would break a reference. They
// all take effect at once.
pub fn Store.put_tables(edit self, take changed: List<Table>) {
  proved require are_sound(changed)

  // Nothing is written until the references have been checked, with these tables among the others.
  claim before Store.save_file(_, _, _) {
    last Store.read_other_tables(_, names) returned others
      and names == (old changed).map(each => each.name)
      and last Database.new(checked) returned _
      and checked == others + old changed
  }

  names = changed.map(each => "{each.name}")
  payloads = changed.map(each => bytes.encode(each))
  _ = Database(@read_other_tables(names) + changed)

  var entries = @other_entries(names)
  for at, payload in payloads {
    entry = Entry { name: names[at], file: table_file(payload) }
    @save_file(entry.file, payload)
    entries.push(entry)
  }

  @commit(entries)
}

// Removes the table, unless another refers to it.
pub fn Store.drop_table(edit self, name: Str) {
  claim before Store.save_file(_, _, _) {
    last Store.read_other_tables returned others
      and last Database.new(checked) returned _
      and checked == others
  }

  dropped = @entry(name)
  _ = Database(@read_other_tables([dropped.name]))
  @commit(@other_entries([dropped.name]))
}

// The catalog names each table's file by its digest, so this changes exactly when a table does.
pub fn Store.fingerprint(self) -> Fingerprint {
  entries = @catalog.entries.sorted_by(entry => entry.name[..])
  copy sha256.sha256(bytes.encode(Catalog { entries }))[..]
}

pub fn Store.read_session(self) -> Session? {
  damaged = Damaged { file: session_file }
  contents = read_file(@folder, session_file) else {
    // A session is saved before its first question is chosen, so there has been one.
    if @catalog.reserved_numbers > 0 { fail damaged }
    return none
  }

  bytes.try_decode<Session>(unseal(contents) else fail damaged) else fail damaged
}

// No question that has been shown has a higher number than this.
pub fn Store.last_question_number(self) -> Size {
  claim if succeeds {
    (last Store.read_session returned some(session) and result == session.last_number())
      or result == @catalog.reserved_numbers
  }

  session = @read_session() catch Damaged(_) { none }
  session?.last_number() else @catalog.reserved_numbers
}

pub fn Store.save_session(edit self, session: Session) {
  claim if succeeds { session.last_number() <= @catalog.reserved_numbers }
  claim if succeeds {
    last Store.save_file(_, file, payload) returned _
      and file == session_file
      and payload == bytes.encode(session)
  }

  if session.last_number() > @catalog.reserved_numbers {
    reserved_numbers = session.last_number().round_up(number_block)
    @save_catalog(Catalog { ..@catalog, reserved_numbers })
  }

  @save_file(session_file, bytes.encode(session))
}

fn Store.entry(self, name: Str) -> Entry {
  @catalog.entries.first_where(entry => is_same_name(entry.name, name))
    else fail refusal("there's no table called {name}")
}

fn Store.other_entries(self, names: [Text]) -> List<Entry> {
  @catalog.entries.filter(entry => not names.any(name => is_same_name(entry.name, name)))
}

fn Store.read_entry(self, entry: Entry) -> Table {
  damaged = Damaged { file: "{entry.file}, which holds {entry.name}," }
  contents = read_file(@folder, entry.file) else fail damaged
  payload = unseal(contents) else fail damaged
  if table_file(payload) != entry.file { fail damaged }
  bytes.try_decode<Table>(payload) else fail damaged
}

// Makes these the database's tables, and then removes every other table file.
fn Store.commit(edit self, take entries: List<Entry>) {
  claim before io.remove(_, _) { io.save returned _ }

  // No table loses its file: the saved catalog doesn't list one that's removed.
  claim before Store.discard(store, unused) {
    last Store.save_file(_, file, payload) returned _
      and file == catalog_file
      and payload == bytes.encode(store.catalog)
      and every entry in store.catalog.entries { entry.file != unused }
  }

  @save_catalog(Catalog { ..@catalog, entries })

  // The change has been made, so it mustn't be reported as failed. The next run tries again.
  for file in @unused_files() { @discard(file) }
}

fn Store.discard(self, file: Str) {
  io.remove("{@folder}/{file}") catch e { Log.line("qfe: an unused file remains: {e}") }
}

fn Store.unused_files(self) -> List<Text> {
  table_files(@folder).filter(file => not @catalog.entries.any(entry => entry.file == file))
}

// If not, the catalog may be out of date, and a file that it doesn't list may be a table's only
// copy.
fn Store.has_every_file(self) -> Bool {
  files = table_files(@folder)
  @catalog.entries.all(entry => files.has(entry.file))
}

fn Store.save_catalog(edit self, take catalog: Catalog) {
  proved require catalog.reserved_numbers >= @catalog.reserved_numbers

  @save_file(catalog_file, bytes.encode(catalog))
  @catalog = catalog
}

fn Store.save_file(self, file: Str, payload: [u8]) {
  claim if succeeds { last io.save(_, _, durable) returned _ and durable }

  io.save("{@folder}/{file}", concat([format_tag, sha256.sha256(payload), payload]))
}

fn lock_folder(folder: Path) -> Store {
  lock = io.lock("{folder}/")

  // A killed run may have renamed or removed a file without syncing, and this run builds on that.
  io.sync(folder)
  var store = Store { folder, lock, catalog: read_catalog(folder) }

  // Only the lock's holder saves, so nobody is still writing these.
  for file in io.list_names(folder) {
    if is_unfinished_save(file) { store.discard(file) }
  }

  // An interrupted run left these. Its catalog may not be durable yet, so that's saved again first.
  // If it can't be, as on a full disk, they stay and the tables can still be read.
  if not store.unused_files().is_empty() and store.has_every_file() {
    store.commit(store.catalog.entries) catch e { Log.line("qfe: an unused file remains: {e}") }
  }

  store
}

fn read_catalog(folder: Path) -> Catalog {
  damaged = Damaged { file: catalog_file }
  contents = read_file(folder, catalog_file) else {
    if not table_files(folder).is_empty() { fail damaged }
    return Catalog {}
  }

  bytes.try_decode<Catalog>(unseal(contents) else fail damaged) else fail damaged
}

fn read_file(folder: Path, file: Str) -> List<u8>? {
  io.read("{folder}/{file}") catch io.Error { reason: :missing, .. } { return none }
}

// Returns what follows a file's tag and digest, if both are right.
fn unseal(contents: [u8]) -> [u8]? {
  claim if result is some(payload) {
    contents == format_tag.bytes + sha256.sha256(payload)[..] + payload
  }

  sealed = try contents.strip_prefix(format_tag)
  payload = try sealed.slice(digest_size, sealed.size)
  if sealed.starts_with(sha256.sha256(payload)) { payload } else { none }
}

fn table_file(payload: [u8]) -> Text { "{table_prefix}{codec.hex(sha256.sha256(payload))}" }

fn table_files(folder: Path) -> List<Text> {
  io.list_names(folder).filter(name => is_table_file(name))
}

fn is_table_file(name: Str) -> Bool {
  name.strip_prefix(table_prefix) is some(digits)
    and codec.from_hex(digits) is some(digest)
    and digest.size == digest_size
}

// A save that's cut short leaves a hidden file, whose name starts with that of the one being saved.
fn is_unfinished_save(name: Str) -> Bool {
  (saved, _) = name.trim_prefix(".").cut('.')
  file_trees.is_unfinished(name)
    and (saved == catalog_file or saved == session_file or is_table_file(saved))
}
