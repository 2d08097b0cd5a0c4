// Turns a drawn number into a choice among the keys or rows of a model.
import ./model { Model, ModelKey }
import ./rekey_model { rekeyed_to }

// Returns none if the model has no such key.
pub fn choose_key(model: Model, choice: u8, is_such: fn(ModelKey) -> Bool) -> ModelKey? {
  keys = model.keys.filter(key => is_such(key))
  if keys.is_empty() { none } else { keys[choice % keys.size] }
}

pub fn choose_issued(model: Model, choice: u8) -> ModelKey? {
  choose_key(model, choice, key => not key.is_reserved)
}

pub fn choose_master(model: Model, choice: u8) -> Text {
  choose_key(model, choice, key => not key.is_door())?.name else panic("every plan has a master")
}

// Few rows can be used, so half of the choices are among those.
pub fn choose_row(model: Model, lost: ModelKey, choice: u16) -> List<Int> {
  var rows = model.every_row()
  if choice % 2 == 0 {
    usable = rows.filter(row => rekeyed_to(model, lost, row, false) is not none)
    if not usable.is_empty() { rows = usable }
  }

  rows[choice / 2 % rows.size]
}
