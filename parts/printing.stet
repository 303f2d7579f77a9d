// How trees, declarations, outcomes and failures print.

part of coerce

// Prints as `+(count, 2.5)`. This doesn't recurse, so a tree that was too deep can still be logged.
pub Expr<T: Key + Copy + Owned> is Shown {
  fn text(self) -> Text {
    var out = "", pending = List<Piece<T>>()
    pending.push(:subtree(self))
    while pending.pop() is some(piece) {
      match piece {
        :punctuation(mark) => out.add(mark)
        :subtree(expr) => match expr.node {
          :leaf(label, _) => out.add(label)
          :call(operator, arguments) => {
            out.add("{operator}(")
            pending.push(:punctuation(")"))
            for at, argument in reverse arguments {
              pending.push(:subtree(argument))
              if at > 0 { pending.push(:punctuation(", ")) }
            }
          }
        }
      }
    }

    out
  }
}

type Piece<T: Key + Copy + Owned> = punctuation(Str) | subtree(read Expr<T>)

// Prints as `+(count: whole -> decimal, 2.5: decimal): decimal`, with `~>` for a lossy conversion.
// Every node shows its type, so that two signatures with the same parameters can be told apart.
pub Typed<T: Key + Copy + Owned + Shown> is Shown {
  fn text(self) -> Text {
    var out = ""
    @write(edit out)
    out
  }
}

fn Typed.write<T: Key + Copy + Owned + Shown>(self, edit out: Text) {
  match self {
    :leaf(label, own_type) => out.add("{label}: {own_type}")
    :call(signature, arguments) => {
      out.add("{signature.operator}(")
      for at, argument in arguments {
        if at > 0 { out.add(", ") }
        argument.write(edit out)
      }

      out.add("): {signature.returns}")
    }
    :convert(conversion, inner) => {
      inner.write(edit out)
      out.add(" {if conversion.is_lossy { "~>" } else { "->" }} {conversion.to}")
    }
  }
}

// A rank never shows in printed text, so a declaration prints as a record that lacks that field.
pub Signature<T: Key + Copy + Owned + Shown> is Shown {
  fn text(self) -> Text {
    var out = room_for_declaration()
    write_field("Signature \{ operator: ", @operator, edit out)
    write_field(", parameters: ", @parameters, edit out)
    write_field(", returns: ", @returns, edit out)
    out.add(" }")
    out
  }
}

pub Conversion<T: Key + Copy + Owned + Shown> is Shown {
  fn text(self) -> Text {
    var out = room_for_declaration()
    write_field("Conversion \{ from: ", @from, edit out)
    write_field(", to: ", @to, edit out)
    out.add(", cost: {@cost}, is_lossy: {@is_lossy} }")
    out
  }
}

// Most declarations fit, which saves growing the text for each field.
fn room_for_declaration() -> Text {
  var out = ""
  out.reserve(128)
  out
}

// A text or a Char is quoted where it's part of a record or a tuple, but not by itself. Stet has no
// call for that form, so this prints a pair and keeps its first part. A list of one wouldn't do,
// since a list of Ascii prints as a text.
fn write_field<T: Shown>(label: Str, value: T, edit out: Text) {
  pair: (read T, ()) = (value, ())
  printed = "{pair}"
  out.add(label)
  out.add(printed["(".size..printed.size - ", ())".size])
}

// Prints as `from (whole, whole) to decimal`.
pub Pin<T: Key + Copy + Owned + Shown> is Shown {
  fn text(self) -> Text { "from ({listed(@parameters, ", ")}) to {@returns}" }
}

Ambiguity<T: Key + Copy + Owned + Shown> is Shown {
  fn text(self) -> Text {
    "{@subtree} is ambiguous, as these both cost {@first.cost()}:\n  {@first}\n  {@second}"
  }
}

Untypable<T: Key + Copy + Owned + Shown> is Shown {
  fn text(self) -> Text {
    why = match @reason {
      :unknown_operator => "its operator is unknown"
      :wrong_argument_count =>
        "no signature takes {@subtree.arguments().size.with_noun("argument", "arguments")}"
      :no_signature_fits(choices) => "no signature takes ({listed_choices(choices)})"
      :not_wanted_type(wanted, types) => "it can be {listed(types, " or ")}, but not {wanted}"
      :undeclared_pin(pin) => "its pin, {pin}, isn't a declared signature"
      :pin_does_not_fit(pin, choices) => "its pin, {pin}, doesn't take ({listed_choices(choices)})"
    }

    "can't type {@subtree}: {why}"
  }
}

FreeLoop<T: Key + Copy + Owned + Shown> is Shown {
  fn text(self) -> Text {
    names = listed(@types, ", ")
    "the conversions between {names} form a loop that costs nothing, so give one of them a cost or a rank"
  }
}

PinnedLeaf is Shown {
  fn text(self) -> Text { "{@label} is a leaf, so it can't be pinned" }
}

fn listed<T: Shown>(types: [T], separator: Str) -> Text {
  types.map(each_type => "{each_type}").join(separator)
}

fn listed_choices<T: Shown>(choices: [List<T>]) -> Text {
  choices.map(types => listed(types, " or ")).join(", ")
}
