// The cooperative's salt limit, canal, pumps and fields, as the water manager describes them.
import json { Json }
import unicode
import ./canal { Canal }
import ./field { Field, Stage }
import ./pump { Pump, PumpEntry, PumpMistake }
import ./units { LitersPerMinute, Salt }

data CooperativeFile { salt_limit: Salt, canal: Canal, pumps: List<PumpEntry>, fields: List<Field> }

CooperativeFile is Json { salt_limit as "salt_limit_g_per_l" }

// The other modules refer to a pump or a field by its position in these lists.
pub type Cooperative {
  pub readonly salt_limit: Salt,
  pub readonly canal: Canal,
  pub readonly pumps: List<Pump>,
  pub readonly fields: List<Field>,
  pub readonly pump_of_field: List<Size>,
}
  claim @pump_of_field.size == @fields.size

  // A crop at a sensitive stage is never drained.
  claim every field in @fields { not field.stage.is_sensitive or field.min_depth > 0 }

pub type CooperativeError =
  | blank_name(kind: Text)
  | repeated_name(kind: Text, name: Text)
  | unknown_pump(field: Text, pump: Text)
  | narrow_range(field: Text, needed_mm: Int)
  | drained_when_sensitive(field: Text, stage: Stage)
  | bad_pump(pump: Text, mistake: PumpMistake)

CooperativeError is Shown {
  fn text(self) -> Text {
    match self {
      :blank_name(kind) => "a {kind} has a blank name"
      :repeated_name(kind, name) => "two {kind}s are named \"{name}\""
      :unknown_pump(field, pump) => "field \"{field}\": there is no pump named \"{pump}\""
      :narrow_range(field, needed_mm) =>
        "field \"{field}\": max_mm must be at least {needed_mm} above min_mm, "
          + "to hold a day's loss and a minute's pumping"
      :drained_when_sensitive(field, stage) =>
        "field \"{field}\": a min_mm of 0 means draining, and a {stage.name} field can't be drained"
      :bad_pump(pump, mistake) => "pump \"{pump}\": {mistake}"
    }
  }
}

// A name that the file shouldn't have is refused, so that a misspelled one can't go unnoticed.
pub fn Cooperative.parse(text: Str) -> Cooperative {
  claim if succeeds {
    result.pump_of_field.size == result.fields.size and every at, field in result.fields {
      result.pumps.get(result.pump_of_field[at]) is some(pump)
        and unicode.name_key(pump.name) == unicode.name_key(field.pump)
        and can_be_kept_in_range(field, pump)
    }
  }

  file = json.decode_strict<CooperativeFile>(text)
  pumps = file.pumps.map(entry => read_pump(entry))
  pump_positions = positions_by_name("pump", pumps.map(pump => pump.name))
  _ = positions_by_name("field", file.fields.map(field => field.name))

  var pump_of_field = List<Size>()
  for field in file.fields {
    pump = pump_positions.get(unicode.name_key(field.pump))
      else fail CooperativeError.unknown_pump(field: field.name, pump: field.pump)
    if field.stage.is_sensitive and field.min_depth == 0 {
      fail CooperativeError.drained_when_sensitive(field: field.name, stage: field.stage)
    }

    check_range(field, pumps[pump])
    pump_of_field.push(pump)
  }

  CooperativeFile { salt_limit, canal, fields, .. } = take file
  Cooperative { salt_limit, canal, pumps, fields, pump_of_field }
}

fn read_pump(entry: PumpEntry) -> Pump {
  (limits, min_turn) = (entry.read_limits(), entry.read_min_turn()) catch mistake {
    fail CooperativeError.bad_pump(pump: entry.name, mistake: mistake)
  }

  Pump { name: entry.name, rate: entry.rate, limits, min_turn }
}

// Returns the rate of the pump that serves this field.
pub fn Cooperative.rate_for(self, field: Size) -> LitersPerMinute {
  @pumps[@pump_of_field[field]].rate
}

// Returns all the fields, with the sensitive ones first, and otherwise as they're listed.
pub fn Cooperative.serving_order(self) -> List<Size> {
  claim every field in result { field < @fields.size }
  claim every field in 0..@fields.size { result.count(each => each == field) == 1 }

  fields = List.filled_by(@fields.size, field => Size(field))
  fields.sorted_by(field => not @fields[field].stage.is_sensitive)
}

// Returns the fields that this pump serves, as they're listed.
pub fn Cooperative.fields_on(self, pump: Size) -> List<Size> {
  List.filled_by(@fields.size, field => Size(field)).filter(field => @pump_of_field[field] == pump)
}

pub fn Cooperative.has_limits(self) -> Bool { @pumps.any(pump => pump.limits is not none) }

pub fn Cooperative.without_limits(self) -> Cooperative {
  claim result == Cooperative { ..self, pumps: result.pumps } and result.pumps.size == @pumps.size
  claim every at, pump in result.pumps {
    pump.limits is none
      and pump.name == @pumps[at].name
      and pump.rate == @pumps[at].rate
      and pump.min_turn == @pumps[at].min_turn
  }

  Cooperative { ..self, pumps: @pumps.map(pump => Pump { ..pump, limits: none }) }
}

pub fn Cooperative.is_all_sensitive(self) -> Bool { @fields.all(field => field.stage.is_sensitive) }

// Returns what a file that listed only the sensitive fields would hold.
pub fn Cooperative.only_sensitive(self) -> Cooperative {
  claim result.is_sensitive_part_of(self) and result.is_all_sensitive()
  claim if @is_all_sensitive() { result == self }

  var fields = List<Field>(), pump_of_field = List<Size>()
  for at, field in @fields {
    invariant fields.size == @sensitive_before(at) and pump_of_field.size == fields.size

    if not field.stage.is_sensitive { continue }
    fields.push(field)
    pump_of_field.push(@pump_of_field[at])
  }

  Cooperative { ..self, fields, pump_of_field }
}

// This has just the sensitive fields of `whole`, in order and each with its pump.
pub spec fn Cooperative.is_sensitive_part_of(self, whole: Cooperative) -> Bool {
  @salt_limit == whole.salt_limit
    and @canal == whole.canal
    and @pumps == whole.pumps
    and @fields == whole.fields.filter(field => field.stage.is_sensitive)
    and every at, field in whole.fields {
      if field.stage.is_sensitive {
        kept = whole.sensitive_before(at)
        @fields.get(kept) == field and @pump_of_field.get(kept) == whole.pump_of_field.get(at)
      }
    }
}

// How many of the fields that are listed before this position are sensitive.
pub spec fn Cooperative.sensitive_before(self, at: Int) -> Int {
  if 0 <= at <= @fields.size { @fields[..at].count(field => field.stage.is_sensitive) } else { 0 }
}

// Fails unless every name is different. `kind` says what they're the names of.
fn positions_by_name(kind: Str, names: [Text]) -> Map<Text, Size> {
  claim if succeeds {
    every key, at in result { at < names.size and unicode.name_key(names[at]) == key }
  }

  var positions = Map<Text, Size>()
  for at, name in names {
    key = unicode.name_key(name)
    if key.is_empty() { fail CooperativeError.blank_name(kind: kind) }
    if positions.has(key) { fail CooperativeError.repeated_name(kind: kind, name: name) }
    positions[key] = at
  }

  positions
}

// Unless it's being drained, the field's range holds a day's loss and a minute's pumping.
spec fn can_be_kept_in_range(field: Field, pump: Pump) -> Bool {
  field.min_depth == 0
    or 10 * (field.max_depth - field.min_depth) * field.area
      >= field.daily_loss.units * field.area + 10 * pump.rate
}

// Turns last whole minutes, and a day's turn has to cover that day's loss without going over the
// greatest depth. With a narrower range, a field could be short beside a full canal.
fn check_range(field: Field, pump: Pump) {
  claim succeeds == can_be_kept_in_range(field, pump)

  needed_mm = (field.loss_in(24) + pump.rate).ceil_div(field.area)
  if field.min_depth > 0 and field.max_depth - field.min_depth < needed_mm {
    fail CooperativeError.narrow_range(field: field.name, needed_mm: needed_mm)
  }
}
