// Reads what a clerk has typed into a form's field.
import unicode
import ./measures { Inches, Milepost, Name, Pounds, parse_milepost }
import ./network { Network }

// A field holds something that can't be used.
pub data BadField { advice: Text }

pub BadField is Shown {
  fn text(self) -> Text { @advice }
}

// Spaces around a name are dropped, unless the record has them already, as one from a file may.
pub fn read_name(typed: Str, current: Text?) -> Name {
  required("name", if current == typed { typed } else { unicode.trim(typed) })
}

// Drops the spaces around a junction's name, unless there's a junction that has just those.
pub fn junction_in(roads: Network, typed: Str) -> Str {
  trimmed = unicode.trim(typed)
  if trimmed == typed or roads.has_junction(typed) { typed } else { trimmed }
}

// Roads connect wherever they name the same junction, so a name that the editor made up has to be
// free. Numbering it instead would leave them apart when the clerk did mean to join them.
pub fn new_junction(roads: Network, name: Str) -> Name {
  if roads.has_junction(name) {
    fail BadField {
      advice: "There's already a junction named {name}. Type that name to join it, or another.",
    }
  }

  Name(name)
}

pub fn existing_junction(roads: Network, field: Str, typed: Str) -> Name {
  name = required(field, junction_in(roads, typed))
  if not roads.has_junction(name) {
    fail BadField { advice: "There's no junction named {name}." }
  }

  name
}

pub fn required(field: Str, name: Str) -> Name {
  Name.of(name) else fail BadField { advice: "Type the {field}." }
}

pub fn name_or(typed: Str, default_name: Str) -> Name {
  Name.of(unicode.trim(typed)) else Name(default_name)
}

pub fn read_milepost(field: Str, typed: Str) -> Milepost {
  parse_milepost(typed) else fail BadField {
    advice: "Type the {field} as a number such as 12.5, with up to 3 decimals.",
  }
}

pub fn read_weight(typed: Str) -> Pounds {
  measures.parse_weight(typed)
    else fail BadField { advice: "Type the weight in pounds, such as 80,000." }
}

pub fn read_height(typed: Str) -> Inches {
  measures.parse_height(typed)
    else fail BadField { advice: `Type the height in feet and inches, such as 13'6".` }
}
