# coerce
A Stet package that rewrites a mixed-type expression tree with every conversion made explicit. You supply your types, operator signatures, conversion costs and the result type that you want. It returns the cheapest typing of the whole tree, or two that tie, or the smallest subtree that can't be typed.

Add it to a program with `stet add PATH_TO_THIS_FOLDER local/coerce`.

```stet
import local/coerce { Conversion, Rules, Signature, call, leaf }

type Kind = whole | decimal | text

fn main() {
  rules = Rules<Kind>.new(
    [
      Signature { operator: "*", parameters: [:whole, :whole], returns: :whole },
      Signature { operator: "*", parameters: [:decimal, :decimal], returns: :decimal },
    ],
    [
      Conversion { from: :whole, to: :decimal, cost: 1 },
      Conversion { from: :decimal, to: :whole, cost: 3, is_lossy: true },
      Conversion { from: :decimal, to: :text, cost: 5 },
    ],
  )

  total = call("*", [leaf("count", Kind.whole), leaf("price", Kind.decimal)])
  for expr in [total, total.allowing_loss()] {
    match rules.resolve(expr, :whole) {
      :typed(tree) => Console.print("{tree}")
      :ambiguous(tie) => Console.print("{tie}")
      :untypable(problem) => Console.print("{problem}")
    }
  }
}
```
It prints this, where `->` is a conversion and `~>` a lossy one:
```text
can't type *(count, price): it can be decimal or text, but not whole
*(count: whole -> decimal, price: decimal): decimal ~> whole
```
demo/main.stet is a longer program, which shows an ambiguity too.

## Using it
Your types can be a variant, as above, or Text or any other key.

| Call | What it does |
|-|-|
| `Rules.new(signatures, conversions)` | Indexes a language, once for all its expressions. It fails with `FreeLoop` if conversions that cost 0 lead around in a loop. |
| `leaf(label, type)`, `call(operator, arguments)` | Build an `Expr`. |
| `expr.allowing_loss()` | Lets that node's value go through lossy conversions. Its arguments aren't affected. |
| `rules.resolve(expr, wanted)` | Returns one of the three outcomes below. |
| `rules.costs(expr)` | Returns each type that the expression can be given, with its lowest cost. |

| Outcome | What it holds |
|-|-|
| `:typed(tree)` | A `Typed` tree of `:leaf(label, type)`, `:call(signature, arguments)` and `:convert(conversion, inner)`, ready to evaluate. It has `cost()` and `result_type()`. |
| `:ambiguous(tie)` | Two cheapest typings, `first` and `second`, and the `subtree` where they differ, with its `path`. |
| `:untypable(problem)` | The `subtree` to blame, with its `path`, and a `reason`. |

- A path is the position of an argument at each level from the root, so you can follow it through your own syntax tree to a place in the source.
- A reason is `:unknown_operator`, `:wrong_argument_count`, `:no_signature_fits` with the types that each argument can have, or `:not_wanted_type` with the types that the whole expression can have.
- Conversions chain, and each step is a node of its own. A cost is a `u32`.
- For a literal that could be several types, use an operator with no parameters and a signature for each. For an operator with a varying number of arguments, declare a signature for each number.
- A tree can have 4,096 levels (`max_levels`), counting the conversions that are inserted. A deeper one fails with `TooDeep`, and so does a tie if either of the typings that it would show is deeper. A refusal and `costs` insert nothing, so only the expression's own levels count.
- `resolve` and `costs` take a `level_limit` that replaces the 4,096. **In JavaScript, in Wasm, or on a thread whose stack is 1 MiB or less, lower it,** as in `rules.resolve(expr, wanted, level_limit: 256)`. Otherwise a deep tree runs out of stack there, and panics.
- Time and memory grow with the number of nodes, times the size of the language. The signatures of a node's operator and the conversions to its type are all looked at, even those that it can't use, and again for each conversion that's inserted. A million nodes over four types take about a second and 400 MB.

## What's proved
For any rules and any expression, `resolve` and `costs` finish, and don't panic, apart from the two checks at run time below.
- `costs` fails with `TooDeep` exactly when the expression has more levels than the limit.
- `resolve` fails then too, and otherwise only if a cheapest typing has more. No typing that it returns has more.

Whenever `resolve` returns:
- A typed tree is your expression with only declared conversions added. Every operator receives exactly the types that it declares, and the root has the wanted type.
- A lossy conversion appears only at a node that allows it.
- Every other typing costs more than the one that's returned as typed.
- An ambiguity shows two different typings that both follow these rules, and no typing costs less than either.
- Its path leads to its subtree. The two typings differ at that node, and nowhere outside its subtree. It's the first tie in reading order, with a call coming before its arguments.
- An expression is refused only if it has no typing of the wanted type. The subtree that's blamed has no typing of any type, and every subtree with fewer nodes has one. If every subtree has one, the whole expression is blamed.
- A refusal's path leads to its subtree, which is the leftmost if several are equally small.
- Its reason is true. An operator is called unknown just when it has no signature, and the number of arguments is blamed just when it has signatures but none takes that many. Each list of types has exactly those that are possible, once each, with the cheapest first.

It's also proved that `Rules.new`, when it returns, keeps exactly the rules that it's given, apart from conversions of a type to itself, that `costs` returns the lowest cost of each type that's possible and no others, and that `cost()` is the total of a tree's conversions. The claims are in coerce.stet, parts/rules.stet and parts/trees.stet, and the words that they use are defined in parts/meaning.stet. The proofs are checked with Text and Int as the types' names, and those of `Rules.new` and `resolve` with the demo's variant too. They aren't checked for every possible key.

## What's only tested
- That `Rules.new` finishes, refuses free loops and nothing else, and names a real loop.
- The printed text, and the helpers `leaf`, `call`, `allowing_loss` and `result_type`.
- Speed. The proofs don't say how long a call takes.

tests/model.tests compares the package with a list of every typing, on random languages, and tries every way to join four types for free. tests/depth.tests tries each outcome on both sides of the depth limit, and test/small_stack.sh does so as JavaScript and as Wasm. test/large.stet runs large and deep trees, and languages with many routes to a type, each under a limit on CPU time. Memory was only measured by hand.

## What's checked at run time
- A total that doesn't fit in 64 bits panics. That takes a tree of more than two billion nodes and conversions.
- Running out of stack panics. It's tested that 4,096 levels fit in a native program and its tasks, and that 256 fit in JavaScript and Wasm under Node. Browsers haven't been tried. A very large value for a type, such as an array of hundreds of numbers, makes each level take more stack. The limit doesn't cover a `Typed` tree that you build yourself, and then print or call `cost()` on.

The indexes in `Rules.new` are checked at run time too.
