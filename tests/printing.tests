// How expressions and declarations print. Outcomes and failures are printed by the tests of each.

import coerce { Conversion, Expr, Signature, call, leaf }
import ./language { Kind }

test "an expression prints as nested calls" {
  expr: Expr<Kind> = call("+", [leaf("count", :whole), call("pi", [])])
  expect "{expr}" == "+(count, pi())"
}

test "a declaration prints without its rank" {
  rank: u32 = each(0, 7)
  expect "{Signature<Text> { operator: "neg", parameters: ["a"], returns: "b", rank }}"
    == `Signature { operator: "neg", parameters: ["a"], returns: "b" }`
  expect "{Conversion<Kind> { from: :whole, to: :text, cost: 6, rank }}"
    == `Conversion { from: whole, to: text, cost: 6, is_lossy: false }`
}

test "a declaration quotes and escapes its texts, as a record does" {
  expect "{Signature<Text> { operator: "\"\n", parameters: ["[a]", ""], returns: "[b\\]" }}"
    == `Signature { operator: "\"\n", parameters: ["[a]", ""], returns: "[b\\]" }`
  expect "{Conversion<Text> { from: "", to: "a \"b\"", cost: 0, is_lossy: true }}"
    == `Conversion { from: "", to: "a \"b\"", cost: 0, is_lossy: true }`
}

test "a declaration prints types of any kind as a record does" {
  expect "{Signature<u8> { operator: "f", parameters: [65, 200], returns: 66 }}"
    == `Signature { operator: "f", parameters: [65, 200], returns: 66 }`
  expect "{Signature<Ascii> { operator: "f", parameters: ['a'], returns: 'b' }}"
    == `Signature { operator: "f", parameters: "a", returns: 98 }`
  expect "{Signature<Char> { operator: "f", parameters: [], returns: 'a' }}"
    == `Signature { operator: "f", parameters: [], returns: 'a' }`
  expect "{Conversion<List<Text>> { from: [], to: ["a"], cost: 1 }}"
    == `Conversion { from: [], to: ["a"], cost: 1, is_lossy: false }`
}
