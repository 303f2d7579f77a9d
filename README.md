# coerce
A Stet package that rewrites a mixed-type expression tree with every conversion made explicit. You supply your types, operator signatures, conversion costs and the result type that you want. It returns the cheapest typing of the whole tree, or two that tie, or the smallest subtree that can't be typed.

Add it to a program with `stet add PATH_TO_THIS_FOLDER local/coerce`.

```stet
import local/coerce { Conversion, Rules, Signature, call, leaf }

type Kind = whole | decimal | text

fn main() {
  rules = Rules<Kind>.new(
    [
      Signature { operator: "*", parameters: [:whole, :whole], returns: :whole },
      Signature { operator: "*", parameters: [:decimal, :decimal], returns: :decimal },
    ],
    [
      Conversion { from: :whole, to: :decimal, cost: 1 },
      Conversion { from: :decimal, to: :whole, cost: 3, is_lossy: true },
      Conversion { from: :decimal, to: :text, cost: 5 },
    ],
  )

  total = call("*", [leaf("count", Kind.whole), leaf("price", Kind.decimal)])
  for expr in [total, total.allowing_loss()] {
    match rules.resolve(expr, :whole) {
      :typed(tree) => Console.print("{tree}")
      :ambiguous(tie) => Console.print("{tie}")
      :untypable(problem) => Console.print("{problem}")
    }
  }
}
```
It prints this, where `->` is a conversion and `~>` a lossy one:
```text
can't type *(count, price): it can be decimal or text, but not whole
*(count: whole -> decimal, price: decimal): decimal ~> whole
```
demo/main.stet is a longer program, which shows an ambiguity too.

## Using it
Your types can be a variant, as above, or Text or any other key.

| Call | What it does |
|-|-|
| `Rules.new(signatures, conversions)` | Indexes a language, once for all its expressions. It fails with `FreeLoop` if conversions that cost 0 lead around in a loop. |
| `leaf(label, type)`, `call(operator, arguments)` | Build an `Expr`. |
| `expr.allowing_loss()` | Lets that node's value go through lossy conversions. Its arguments aren't affected. |
| `rules.resolve(expr, wanted)` | Returns one of the three outcomes below. |
| `rules.costs(expr)` | Returns each type that the expression can be given, with its lowest cost. |

| Outcome | What it holds |
|-|-|
| `:typed(tree)` | A `Typed` tree of `:leaf(label, type)`, `:call(signature, arguments)` and `:convert(conversion, inner)`, ready to evaluate. It has `cost()` and `result_type()`. |
| `:ambiguous(tie)` | Two cheapest typings, `first` and `second`, and the `subtree` where they differ, with its `path`. |
| `:untypable(problem)` | The `subtree` to blame, with its `path`, and a `reason`. |

- A path is the position of an argument at each level from the root, so you can follow it through your own syntax tree to a place in the source.
- Conversions chain, and each step is a node of its own. A cost is a `u32`.
- For a literal that could be several types, use an operator with no parameters and a signature for each. For an operator with a varying number of arguments, declare a signature for each number.
- A tree can have 4,096 levels (`max_levels`), counting the conversions that are inserted. A deeper one fails with `TooDeep`.
- Time and memory grow with the number of nodes, times the rules that apply at each. A million nodes over four types take about a second and 400 MB.

## What's proved
Whenever `resolve` returns, for any rules and any expression:
- A typed tree is your expression with only declared conversions added. Every operator receives exactly the types that it declares, and the root has the wanted type.
- A lossy conversion appears only at a node that allows it.
- Every other typing costs more than the one that's returned as typed.
- An ambiguity shows two different typings that both follow these rules, and no typing costs less than either.
- An expression is refused only if it has no typing of the wanted type. The subtree that's blamed has no typing of any type, and every subtree with fewer nodes has one. If every subtree has one, the whole expression is blamed.

It's also proved that `Rules.new` keeps exactly the rules that it's given, apart from conversions of a type to itself, that `costs` returns the lowest cost of each type that's possible and no others, and that `cost()` is the total of a tree's conversions. The claims are in coerce.stet and parts/rules.stet, and the words that they use are defined in parts/meaning.stet. The proofs are checked with Text as the types' names.

## What's only tested
- The paths, the place that an ambiguity points to, the reasons and the printed text.
- That `Rules.new` refuses free loops and nothing else.
- That `resolve` finishes, and fails with `TooDeep` only past the limit.

tests/model.tests compares the package with a list of every typing, on random languages, and test/large.stet runs large and deep trees. Indexes and sums that aren't proved safe are checked at run time.
