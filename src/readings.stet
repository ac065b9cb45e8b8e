// The latest value of every sensor, and what the current batch has changed.

import scan { Scanner }
import ./syntax { Input, MachineList, Mistake, Name }
import ./tokens { expect_symbol, expected, read_name }
import ./value { Kind, Value }

const id_chars = ascii_set_where(c => c is 'a'..='z' | 'A'..='Z' | '0'..='9' | '_' | '-')

// Machines are numbered as they're added, and no number is used again.
pub type Serial = Size

pub data Machine { list: Size, id: Text, values: List<Value> }

// The inputs of a screen, or the fields of a list's machines.
type Sensors { declared: List<Input>, positions: Map<Text, Size> }

type Roster { name: Text, fields: Sensors, serials: Map<Text, Serial> = Map() }

// `inputs` and `fields` have the value from the start of the batch, for each sensor that it has
// set.
type Batch {
  first_serial: Serial,
  inputs: Map<Size, Value> = Map(),
  fields: Map<(Serial, Size), Value> = Map(),
  removed: List<(Size, Serial)> = [],
}

pub type Readings {
  inputs: Sensors,
  values: List<Value>,
  rosters: List<Roster>,
  machines: Map<Serial, Machine> = Map(),
  next_serial: Serial = 0,
  batch: Batch = Batch { first_serial: 0 },
}
  claim @batch.first_serial <= @next_serial

type Reading =
  | input(Size, Value)
  | field(Serial, field: Size, Value)
  | add(list: Size, id: Text)
  | remove(Serial)

// The net effect of a batch. A reading that ends the batch as it began isn't here, and `fields` is
// only about machines that were there for the whole batch.
pub data Changes {
  inputs: List<Size> = [],
  fields: List<FieldChange> = [],
  lists: Map<Size, Turnover> = Map(),
}

pub data FieldChange { list: Size, machine: Serial, field: Size }
pub data Turnover { added: List<Serial> = [], removed: List<Serial> = [] }

spec fn Changes.adds(self, list: Size, machine: Serial) -> Bool {
  @lists.get(list) is some(turnover) and turnover.added.has(machine)
}

spec fn Changes.removes(self, list: Size, machine: Serial) -> Bool {
  @lists.get(list) is some(turnover) and turnover.removed.has(machine)
}

fn Sensors.new(declared: [Input]) -> Sensors {
  positions = Map.of_pairs(List.filled_by(declared.size, at => (declared[at].name.text, Size(at))))
  Sensors { declared, positions }
}

fn Sensors.initial_values(self) -> List<Value> { @declared.map(input => input.initial) }

pub fn Readings.new(inputs: [Input], lists: [MachineList]) -> Readings {
  sensors = Sensors.new(inputs)
  rosters = lists.map(list => Roster { name: list.name.text, fields: Sensors.new(list.fields) })
  Readings { values: sensors.initial_values(), inputs: sensors, rosters }
}

pub fn Readings.input(self, at: Size) -> read Value { @values[at] }

pub fn Readings.machine(self, serial: Serial) -> read Machine {
  @machines.get(serial) else panic("nothing reads a machine that has been removed")
}

// Returns a list's machines, in the order in which they were added.
pub fn Readings.members(self, list: Size) -> List<Serial> {
  @rosters[list].serials.values().sorted()
}

// The value that an input had when the batch began.
spec fn Readings.input_at_start(self, at: Size) -> Value? {
  @batch.inputs.get(at) else @values.get(at)
}

// The value that a field has now. It's none unless the machine has been there for the whole batch.
spec fn Readings.field_now(self, serial: Serial, at: Size) -> Value? {
  if serial < @batch.first_serial and @machines.get(serial) is some(machine) {
    machine.values.get(at)
  } else {
    none
  }
}

spec fn Readings.field_at_start(self, serial: Serial, at: Size) -> Value? {
  if @field_now(serial, at) is some(now) { @batch.fields.get((serial, at)) else now } else { none }
}

// Whether the batch's starting values are still the ones in `earlier`.
spec fn Readings.remembers(self, earlier: Readings) -> Bool {
  @batch.first_serial == earlier.batch.first_serial
    and (every at: Size { @input_at_start(at) == earlier.input_at_start(at) })
    and every serial: Serial, at: Size {
      @field_now(serial, at) is none
        or @field_at_start(serial, at) == earlier.field_at_start(serial, at)
    }
}

// Takes in one line: `level = 42`, `ovens[a].heat = 180`, `add ovens a` or `remove ovens a`.
pub fn Readings.add_line(edit self, line: Str) {
  claim if fails { identical(self, old self) }
  claim @remembers(old self)

  var input = tokens.scanner(line)
  reading = @parse_reading(edit input)
  if input.skip_to_token() is not none { fail expected(edit input, "the end of the line") }
  @apply(reading)
}

fn Readings.parse_reading(self, edit input: Scanner) -> Reading {
  name = read_name(edit input, "a reading")
  if input.eat_token("[") { return @parse_field_reading(edit input, @find_list(name)) }
  if name.text is "add" | "remove" and input.skip_to_token() != '=' {
    list = @find_list(read_name(edit input, "the name of a list"))
    id = read_id_as_word(edit input)
    if name.text == "remove" { return :remove(@rosters[list].find(id)) }
    if not @rosters[list].serials.has(id.text) { return :add(list, id.text) }
    fail Mistake {
      at: id.at,
      message: "`{@rosters[list].name}` already has a machine called `{id.text}`",
    }
  }

  at = @inputs.positions.get(name.text)
    else fail Mistake { at: name.at, message: "there's no input called `{name.text}`" }
  :input(at, read_assignment(edit input, @inputs.declared[at].kind))
}

fn Readings.parse_field_reading(self, edit input: Scanner, list: Size) -> Reading {
  roster = @rosters[list]
  serial = roster.find(read_id(edit input))
  expect_symbol(edit input, "]")
  expect_symbol(edit input, ".")
  name = read_name(edit input)
  at = roster.fields.positions.get(name.text) else fail Mistake {
    at: name.at,
    message: "`{roster.name}` has no reading called `{name.text}`",
  }

  :field(serial, at, read_assignment(edit input, roster.fields.declared[at].kind))
}

fn Readings.find_list(self, name: Name) -> Size {
  @rosters.find_where(roster => roster.name == name.text)
    else fail Mistake { at: name.at, message: "there's no list called `{name.text}`" }
}

fn Roster.find(self, id: Name) -> Serial {
  @serials.get(id.text)
    else fail Mistake { at: id.at, message: "`{@name}` has no machine called `{id.text}`" }
}

fn read_id(edit input: Scanner) -> Name {
  at = tokens.next_offset(edit input)
  text: Text = input.eat_while(id_chars)
  if text.is_empty() {
    fail expected(edit input, "a machine's id, of letters, digits, _ and -")
  }

  Name { text, at }
}

// Without spaces around it, `line#2` would pass for `line` and a comment, and `ovens-1` for `-1`.
fn read_id_as_word(edit input: Scanner) -> Name {
  end_of_list = input.offset()
  id = read_id(edit input)
  if id.at == end_of_list {
    fail Mistake { at: id.at, message: "expected a space before the machine's id" }
  }

  if input.peek_byte() is some(next) and not next.is_space() {
    fail Mistake {
      at: input.offset(),
      message: "a machine's id can have only letters, digits, _ and -",
    }
  }

  id
}

fn read_assignment(edit input: Scanner, kind: Kind) -> Value {
  expect_symbol(edit input, "=")
  tokens.read_value_of_kind(edit input, kind, :in_reading)
}

// The value that a field has now, however long its machine has been there.
spec fn Readings.field(self, serial: Serial, at: Size) -> Value? {
  if @machines.get(serial) is some(machine) { machine.values.get(at) } else { none }
}

fn Readings.apply(edit self, take reading: Reading) {
  claim @remembers(old self)

  // A reading is stored for the sensor that it names, and for no other.
  claim every at: Size {
    if reading is :input(named, latest) and named == at {
      @values.get(at) == latest
    } else {
      @values.get(at) == (old @values).get(at)
    }
  }

  claim every serial: Serial, at: Size {
    match reading {
      :field(named, field, latest) if named == serial and field == at =>
        @field(serial, at) == latest
      :add(list, _) if serial == old @next_serial =>
        @field(serial, at) == (old @rosters)[list].fields.initial_values().get(at)
      :remove(named) if named == serial => not @machines.has(serial)
      else => @field(serial, at) == (old self).field(serial, at)
    }
  }

  // Only `add` makes a machine, which takes the next number. None moves to another list.
  claim @next_serial == old @next_serial + if reading is :add(_, _) { 1 } else { 0 }
  claim every serial: Serial {
    match reading {
      :add(list, _) if serial == old @next_serial => @machines.get(serial)?.list == list
      :remove(named) if named == serial => not @machines.has(serial)
      else => @machines.get(serial)?.list == (old @machines).get(serial)?.list
    }
  }

  // A machine's removal is recorded exactly if the machine was there when the batch began.
  claim every list: Size, serial: Serial {
    is_news = reading is :remove(named)
      and named == serial
      and serial < @batch.first_serial
      and (old @machines).get(serial)?.list == list
    @batch.removed.has((list, serial)) == (is_news or (old @batch.removed).has((list, serial)))
  }

  match take reading {
    :input(at, latest) => {
      earlier = replace(edit @values[at], latest)
      if not @batch.inputs.has(at) { @batch.inputs[at] = earlier }
    }
    :field(serial, at, latest) => {
      edit machine = @machines.get(serial) else panic("a roster's machines exist")
      earlier = replace(edit machine.values[at], latest)
      if not @batch.fields.has((serial, at)) { @batch.fields[(serial, at)] = earlier }
    }
    :add(list, id) => {
      @rosters[list].serials[id] = @next_serial
      @machines[@next_serial] = Machine { list, id, values: @rosters[list].fields.initial_values() }
      @next_serial += 1
    }
    :remove(serial) => {
      machine = @machines.swap_remove(serial) else panic("a roster's machines exist")
      _ = @rosters[machine.list].serials.swap_remove(machine.id)
      if serial < @batch.first_serial { @batch.removed.push((machine.list, serial)) }
    }
  }
}

pub fn Readings.end_batch(edit self) -> Changes {
  // A sensor is listed exactly if it ends the batch with another value than it began with.
  claim every at: Size {
    result.inputs.has(at) == ((old self).input_at_start(at) != @values.get(at))
  }

  claim every serial: Serial, at: Size {
    (any change in result.fields { change.machine == serial and change.field == at })
      == ((old self).field_at_start(serial, at) != (old self).field_now(serial, at))
  }

  claim every change in result.fields { @machines.get(change.machine)?.list == change.list }

  // A machine is listed as new exactly if it came during the batch, and is still there.
  claim every list: Size, serial: Serial {
    result.adds(list, serial)
      == (old @batch.first_serial <= serial < @next_serial and @machines.get(serial)?.list == list)
  }

  claim every list: Size, serial: Serial {
    result.removes(list, serial) == (old @batch.removed).has((list, serial))
  }

  // The next batch begins with the values that this one ends with.
  claim @values == old @values and identical(@machines, old @machines)
  claim @batch.first_serial == @next_serial
    and @batch.inputs.is_empty()
    and @batch.fields.is_empty()

  batch = replace(edit @batch, Batch { first_serial: @next_serial })
  var changes = Changes {}
  for at, earlier in batch.inputs {
    if earlier != @values[at] { changes.inputs.push(at) }
  }

  for (serial, field), earlier in batch.fields {
    machine = @machines.get(serial) else continue
    if serial < batch.first_serial and earlier != machine.values[field] {
      changes.fields.push(FieldChange { list: machine.list, machine: serial, field })
    }
  }

  for (list, serial) in batch.removed {
    changes.lists.get_or_insert(list, Turnover {}).removed.push(serial)
  }

  for serial in batch.first_serial..@next_serial {
    machine = @machines.get(serial) else continue
    changes.lists.get_or_insert(machine.list, Turnover {}).added.push(serial)
  }

  changes
}
