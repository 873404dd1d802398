// Tells a listing from any other file by its beginning, which runs to the end of its first row, or
// to its closing brace if it has no rows. It takes the same memory however long that is.
//
// It has to pass all that `Listing.decode` does, so a new field of a listing is needed here too.
import json { Json }
import ./listing { Depth, Found }
import ./tree { ByteCount }

// A listing may be cut short, or damaged past its beginning.
pub type Verdict = empty | listing | other

// `size` is what's found for a file, as in {"file":7}.
type Object = listing | row | size

table Field | object: Object {
  folder    | :listing
  scanned   | :listing
  rows      | :listing
  depth     | :row
  name      | :row
  found     | :row
  file      | :size
}

// What has to come next.
type Next = opening | field | colon(Field) | value(Field) | first_row | separator | nothing(Verdict)

// `escape` is just after a backslash in a text.
type Within = structure | text | escape

// Only this much of a token is kept. No field's name is so long, even if it's all escapes.
const max_token_bytes = 256

const byte_order_mark = "\u{feff}"

pub type Beginning {
  is_empty: Bool = true,
  within: Within = :structure,
  token: List<u8> = [],
  next: Next = :opening,
  object: Object = :listing,
  seen: List<Field> = [],
}

pub fn Beginning.new() -> Beginning { Beginning {} }

// Returns whether the rest of the file can't change the verdict.
pub fn Beginning.is_settled(self) -> Bool { @next is :nothing(_) }

// Judges the file as if it ended here. One that's cut short has to have a field's name at least.
pub fn Beginning.verdict(self) -> Verdict {
  if @next is :nothing(verdict) { return verdict }
  if @is_empty { return :empty }
  if @seen.is_empty() { :other } else { :listing }
}

// Reads the next piece of the file.
pub fn Beginning.add(edit self, piece: [u8]) {
  for byte in piece {
    if @is_settled() { return }
    @is_empty = false
    if @within is :text | :escape { @add_in_quotes(byte) } else { @add_outside_quotes(byte) }
  }
}

fn Beginning.add_outside_quotes(edit self, byte: u8) {
  match byte {
    ' ' | '\t' | '\r' | '\n' => @end_token()
    '{' | '}' | '[' | ']' | ':' | ',' => {
      @end_token()
      @next = @after([byte])
    }
    '"' => {
      @end_token()
      @keep(byte)
      @within = :text
    }
    else => @keep(byte)
  }
}

fn Beginning.add_in_quotes(edit self, byte: u8) {
  @keep(byte)
  if byte < ' ' {
    @next = :nothing(:other)
  } else if @within is :escape {
    @within = :text
  } else if byte == '\\' {
    @within = :escape
  } else if byte == '"' {
    @within = :structure
    @end_token()
  }
}

fn Beginning.keep(edit self, byte: u8) {
  if @token.size < max_token_bytes {
    @token.push(byte)
  } else if @within is :structure or @next is not :value(:folder | :scanned | :name) {
    @next = :nothing(:other)
  }
}

fn Beginning.end_token(edit self) {
  if @token.is_empty() { return }
  token = replace(edit @token, [])
  @next = @after(token)
}

// Takes in a token, and returns what has to follow it.
fn Beginning.after(edit self, token: [u8]) -> Next {
  text = token.utf8_lossy()
  match @next {
    :opening if text == byte_order_mark => :opening
    :opening if text == "\{" => :field
    :field => @after_name(text) else :nothing(:other)
    :colon(field) if text == ":" => :value(field)
    :value(:rows) if text == "[" => :first_row
    :value(:found) if text == "\{" => @open(:size)
    :value(field) if field.can_hold(text) => :separator
    :first_row if text == "\{" => @open(:row)
    :first_row if text == "]" => :separator
    :separator if text == "," => :field
    :separator if text == "}" => @close()
    :nothing(verdict) => :nothing(verdict)
    else => :nothing(:other)
  }
}

fn Beginning.after_name(edit self, token: Str) -> Next? {
  field = try Field.from_name(try json.unquote(token))
  if field.object != @object or @seen.has(field) { return none }
  @seen.push(field)
  :colon(field)
}

fn Beginning.open(edit self, object: Object) -> Next {
  @object = object
  :field
}

fn Beginning.close(edit self) -> Next {
  is_whole = Field.all.all(field => field.object != @object or @seen.has(field))
  if not is_whole { return :nothing(:other) }
  if @object is not :size { return :nothing(:listing) }
  @object = :row
  :separator
}

fn Field.can_hold(self, token: Str) -> Bool {
  match self {
    :folder | :name => token.starts_with("\"")
    // A listing also opens if its time is a number, or has more decimal places than were kept.
    :scanned => reads_as<Moment>(token) or reads_as<F64>(token) or token.size >= max_token_bytes
    :rows => false
    :depth => reads_as<Depth>(token)
    :found => reads_as<Found>(token)
    :file => reads_as<ByteCount>(token)
  }
}

fn reads_as<T: Json>(token: Str) -> Bool { json.try_decode<T>(token) is not none }
