# coerce
This Stet package is for people who write a formula language, such as a spreadsheet's, in which whole numbers, decimals, dates and text get mixed. You give it an expression tree, and it gives the tree back with every conversion made explicit, at the lowest total cost. If two ways are equally good, it shows you both. If there's no way, it shows you the smallest part that's wrong.

## Typing a formula
First describe your language with two lists:
- A *signature* is one way to call an operator. It gives the types that the operator takes, and the type that it returns.
- A *conversion* turns one type into another, at a *cost* that you choose. Mark it as *lossy* if it can lose something, and it's then only used where a formula allows that.

Then build an expression from leaves and calls, and pass it to `resolve` with the type that you want.

To try this, add the package to a program with `stet add PATH_TO_THIS_FOLDER local/coerce`, put the following in its src/main.stet, and run `stet run`.

```stet
import local/coerce { Conversion, Rules, Signature, call, leaf }

type Kind = whole | decimal

fn main() {
  rules = Rules<Kind>.new(
    [
      Signature { operator: "*", parameters: [:whole, :whole], returns: :whole },
      Signature { operator: "*", parameters: [:decimal, :decimal], returns: :decimal },
    ],
    [
      Conversion { from: :whole, to: :decimal, cost: 1 },
      Conversion { from: :decimal, to: :whole, cost: 3, is_lossy: true },
    ],
  )

  total = call("*", [leaf("qty", Kind.whole), leaf("price", Kind.decimal)])
  for outcome in [
    rules.resolve(total, :decimal),
    rules.resolve(total, :whole),
    rules.resolve(total.allowing_loss(), :whole),
  ] {
    match outcome {
      :typed(tree) => Console.print("{tree}")
      :ambiguous(tie) => Console.print("{tie}")
      :untypable(problem) => Console.print("{problem}")
    }
  }
}
```
It prints this, where `->` is a conversion and `~>` is a lossy one:
```text
*(qty: whole -> decimal, price: decimal): decimal
can't type *(qty, price): it can be decimal, but not whole
*(qty: whole -> decimal, price: decimal): decimal ~> whole
```
As a decimal, the product only needs `qty` converted. As a whole number it's refused, until it's allowed a loss. demo/main.stet is a longer program, which shows a tie too.

## Reading the outcome
A *typing* is your expression with a signature chosen for each call, and with the conversions that those need. Its cost is the sum of its conversions' costs. The *best* typings are the cheapest ones, and if there are several, they *tie*.

A *path* says where a subtree is. It lists the position of an argument at each level from the root, so `[]` is the whole expression, and `[1, 0]` is the first argument of its second argument. You can follow a path through your own syntax tree to a spot in the source.

| Outcome | What it holds |
|-|-|
| `:typed(tree)` | It holds the one best typing, ready to evaluate. That's a `Typed` tree of `:leaf(label, type)`, `:call(signature, arguments)` and `:convert(conversion, inner)`, and it has `cost()` and `result_type()`. |
| `:ambiguous(tie)` | It holds two best typings, `first` and `second`, and the `subtree` where they differ, with its `path`. |
| `:untypable(problem)` | It holds the `subtree` to blame, with its `path`, and a `reason`. |

A reason is `:unknown_operator`, `:wrong_argument_count`, `:no_signature_fits` with the types that each argument can have, or `:not_wanted_type` with the types that the whole expression can have.

## Settling ties
In `-qty * price`, the quantity can be converted before or after it's negated, at the same cost. The package can list such ties, and there are two ways to settle one.
- **A place** is a node where the best typings use different signatures, or convert its value differently. `ties` lists the places. Each has its `path`, its `subtree`, and the `signatures` that best typings use there, in the order first declared.
- **A rank** lets a language's designer settle a tie once, for every formula. It goes on a signature or a conversion, and is 0 unless given. A typing's rank is the sum of theirs, counted at each use. Among the cheapest typings, only those with the lowest rank are the best. A rank never shows in a cost or in printed text.
- **A pin** lets a formula's writer choose at one call. It gives the parameter types and the result type of one signature of the call's operator. Only typings that use that signature there count, even if they cost more. The call's arguments and its value are converted as usual, and a pin allows no loss.

```stet
import local/coerce { Conversion, Rules, Signature, call, leaf }

type Kind = whole | decimal

fn language(decimal_rank: u32) -> Rules<Kind> {
  Rules.new(
    [
      Signature { operator: "neg", parameters: [:whole], returns: :whole },
      Signature { operator: "neg", parameters: [:decimal], returns: :decimal, rank: decimal_rank },
      Signature { operator: "*", parameters: [:decimal, :decimal], returns: :decimal },
    ],
    [Conversion { from: :whole, to: :decimal, cost: 1 }],
  )
}

fn main() {
  negated = call("neg", [leaf("qty", Kind.whole)])
  price = leaf("price", Kind.decimal)
  total = call("*", [negated, price])
  for place in language(0).ties(total, :decimal) {
    Console.print("tied: {place.subtree} at {place.path}, with {place.signatures.size} signatures")
  }

  if language(1).resolve(total, :decimal) is :typed(tree) { Console.print("ranked: {tree}") }

  pinned = call("*", [negated.pinned([:decimal], :decimal), price])
  if language(0).resolve(pinned, :decimal) is :typed(tree) { Console.print("pinned: {tree}") }
}
```
```text
tied: neg(qty) at [0], with 2 signatures
ranked: *(neg(qty: whole): whole -> decimal, price: decimal): decimal
pinned: *(neg(qty: whole -> decimal): decimal, price: decimal): decimal
```
Pinning one of a place's signatures keeps the cost and the rank, and may uncover a tie inside. A pin doesn't choose between two ways to convert a value, so a tie between those takes a rank.

When a pinned call is refused, the reason `:no_signature_fits` is replaced by `:undeclared_pin` with the pin, or by `:pin_does_not_fit` with the pin and the types that each argument can have.

## With no wanted type
A spreadsheet's cell takes whatever type its formula gives. `infer` takes the type that the expression can have at the lowest cost, and then the lowest rank, and answers as `resolve` would for that type.

```stet
import local/coerce { Conversion, Rules, Signature, call, leaf }

type Kind = whole | decimal

fn main() {
  rules = Rules<Kind>.new(
    [
      Signature { operator: "*", parameters: [:whole, :whole], returns: :whole },
      Signature { operator: "*", parameters: [:decimal, :decimal], returns: :decimal },
      Signature { operator: "one", parameters: [], returns: :whole },
      Signature { operator: "one", parameters: [], returns: :decimal },
    ],
    [Conversion { from: :whole, to: :decimal, cost: 1 }],
  )

  total = call("*", [leaf("qty", Kind.whole), leaf("price", Kind.decimal)])
  for expr in [total, call<Kind>("one", [])] {
    match rules.infer(expr) {
      :typed(tree) => Console.print("a {tree.result_type()} cell: {tree}")
      :ambiguous(tie) => Console.print("{tie}")
      :untypable(problem) => Console.print("{problem}")
    }
  }
}
```
```text
a decimal cell: *(qty: whole -> decimal, price: decimal): decimal
one() is ambiguous, as these both cost 0:
  one(): whole
  one(): decimal
```
- **If several types are equally good,** the expression is ambiguous at its root, and the two typings that are shown have different types. `infer_ties` then lists just the root, with the signatures that any of those types uses there. A rank, a pin or a wanted type can settle it.
- **A free conversion of the result is such a tie,** if its rank is 0 too. If whole to decimal is free, `qty` can be either type. No pin settles that, so give the conversion a rank.

## Designing a language
- Your types can be a variant, as above, or Text, or anything else that can be a Map's key. A cost is a `u32`, and so is a rank.
- Conversions chain. Each step is a node of its own, and a chain costs the sum of its steps.
- A chain can accept a formula that's a mistake, and marking a conversion lossy keeps it out of such chains. Say that `year` takes a date, whole converts to text, and text converts to date. Then `year(qty)` is typed as `year(qty: whole -> text -> date): whole`. If text to date is lossy, `year(qty)` is refused, unless `qty` is allowed a loss.
- A language is refused if its conversions lead around in a loop whose steps all have cost 0 and rank 0, since a value could go around any number of times. A conversion from a type to itself is ignored.
- For an alias, such as money for decimal, declare a conversion each way at cost 0 and rank 1. Going around then adds rank, so no best typing does.
- For a literal that could be several types, use an operator with no parameters and a signature for each type.
- For an operator with a varying number of arguments, declare a signature for each number.

## The calls
| Call | What it does |
|-|-|
| `Rules.new(signatures, conversions)` | It indexes a language, once for all its expressions. It fails with `FreeLoop` if conversions with cost 0 and rank 0 lead around in a loop. |
| `leaf(label, type)`, `call(operator, arguments)` | They build an `Expr`. |
| `expr.allowing_loss()` | It lets that node's value go through lossy conversions. The node's arguments aren't affected. |
| `expr.pinned(parameters, returns)` | It pins a call to one signature of its operator. It fails with `PinnedLeaf` on a leaf. |
| `rules.resolve(expr, wanted)` | It returns one of the three outcomes. |
| `rules.ties(expr, wanted)` | It lists each `Place` that isn't inside another, from left to right. The list is empty if the expression is typed or refused, and otherwise begins with the place that `resolve` reports. |
| `rules.infer(expr)`, `rules.infer_ties(expr)` | They do what `resolve` and `ties` do, with no wanted type. `infer` only refuses an expression that can have no type at all. |
| `rules.costs(expr)` | It returns each type that the expression can be given, with its lowest cost. |

## Depth and the stack
A leaf has one *level*, and each call or conversion above it adds one. By default a tree can have 512 levels (`max_levels`), counting the conversions that are inserted. A deeper one fails with `TooDeep`, and so does a tie if either of the typings that it would show is deeper. A refusal, `ties`, `infer_ties` and `costs` insert nothing, so only the expression's own levels count.

`resolve`, `infer`, `ties`, `infer_ties` and `costs` take a `level_limit` that replaces the 512, as in `rules.resolve(expr, wanted, level_limit: 4096)`. If the limit is more than the stack can hold, a deep tree panics. The following holds for types as large as a pair of Texts.
- **The default is safe** in a native program, on a host's thread with 2 MiB of stack, and in JavaScript and Wasm under Node. So is printing the answer, or asking its cost.
- **You can raise it to 4,096** in a native program and its tasks, or on a host's thread with 4 MiB or more. That's too many for 2 MiB, for JavaScript, for Wasm, and for the tasks of a library that another language calls, which get 1 MiB.
- **You must still lower it** if less than 512 KiB of stack is left, or for far larger types, such as an array of hundreds of numbers. Native code takes up to 1 KiB a level, so 256 levels suit half that stack. A browser may have less stack than Node, so try the deepest tree there.

## Speed and memory
Time and memory grow with the number of nodes, times the size of the language. The signatures of a node's operator and the conversions to its type are all looked at, even those that it can't use, and again for each conversion that's inserted. A million nodes over four types take about a second and 500 MB. Only levels are limited, so a server that types strangers' formulas needs its own limit on nodes.

`infer` takes about as long as `resolve`. `ties` and `infer_ties` take at most about three times as long as those, however many types and signatures tie, plus the time to give each place its own copy of its path, its subtree and its signatures. They don't stop early where inserted conversions make typing fail with `TooDeep`.

## What's proved
The compiler proves the statements in this section. In them, a typing is your expression with a declared signature at each call, and nothing added but declared conversions. In a typing:
- Every operator receives exactly the types that it declares.
- A lossy conversion appears only at a node that allows it.
- A pinned call has exactly its pinned signature.

For `resolve` and `ties`, only typings of the wanted type count. For `infer` and `infer_ties`, those of every type do. The best ones have the lowest cost, and then the lowest rank. *Reading order* is left to right, with a call before its arguments.

When `resolve` or `infer` returns **a typed tree**:
- It's a typing, and the only best one. Every other costs more, or costs the same and has a higher rank.

When it returns **an ambiguity**:
- The two typings that it shows are different, and both are best ones.
- Its path leads to its subtree. The two differ at that node, and nowhere outside that subtree.
- No tie comes earlier in reading order.

When it returns **a refusal**:
- The expression has no typing that counts. So `infer` refuses only what can have no type at all.
- It blames the subtree with the fewest nodes that can have no type, and the leftmost if several are that small. If the expression can have a type, but not the wanted one, it blames the whole expression, with the reason `:not_wanted_type`.
- Its path leads to that subtree.
- Its reason is true. For a call that can have no type, it's the first of these that applies: the operator is unknown, no signature takes that many arguments, the pin isn't declared, or the arguments don't fit the pin or, with no pin, any signature.
- Each list of types in a reason has exactly those that are possible, once each, with the cheapest first.

When `ties` or `infer_ties` returns **a list of places**:
- Each place's path leads to its subtree, and two best typings disagree there.
- Wherever two best typings disagree, that's at or inside a listed place.
- The places are in reading order, and none is inside another.
- A place has each signature that some best typing uses there, once, and no other.

These are proved too:
- `costs` returns exactly the types that are possible, each with its lowest cost, and `cost()` is the total cost of a tree's conversions.
- When `Rules.new` returns, it has kept exactly the rules that you gave it, apart from conversions of a type to itself.
- `resolve`, `infer`, `ties`, `infer_ties` and `costs` finish. Given enough memory, they don't panic, except by an overflow or by running out of stack (see "What's checked at run time").
- All five fail with `TooDeep` if the expression has more levels than the limit. Otherwise only `resolve` and `infer` can fail, and only if a best typing has more. No typing that they return has more.

The proofs hold for any rules and any expression, but they're only checked with Text, Int or the demo's variant as the types' names, and not with every possible key. The claims are in coerce.stet, parts/rules.stet and parts/trees.stet, and the words that they use are defined in parts/meaning.stet.

## What's only tested
- `Rules.new` finishes, refuses loops with no cost and no rank and nothing else, and names such a loop.
- A place's signatures are in the order first declared, and pinning one keeps the cost and the rank. The first place is the one that `resolve` or `infer` reports.
- `infer` shows the same two typings of a tie as `resolve` does, and lists a reason's types in the same order. If several types tie, its two typings have different types.
- The printed text is as shown above, and the helpers `leaf`, `call`, `allowing_loss`, `pinned` and `result_type` do what they say.
- The calls are as fast as "Speed and memory" says. The proofs don't say how long a call takes, and memory was only measured by hand.

## What's checked at run time
- A total that doesn't fit in 64 bits panics. That takes a tree of more than two billion nodes and conversions.
- Running out of stack panics. It's tested that 4,096 levels fit in a native program and its tasks, and that the default fits on a thread with 2 MiB and in JavaScript and Wasm under Node, with Texts and pairs of Texts as types. The other sizes of stack above were measured by hand on x86-64 Linux, and browsers haven't been tried. The limit doesn't cover a `Typed` tree that you build yourself, and then print or call `cost()` on.

The indexes in `Rules.new` are checked at run time too, and so is an `Expr` that you build or edit by its fields: giving a leaf a `pin` that way panics.

## Working on the package
coerce.stet has the five calls that answer questions, with their claims, and parts/ has the rest of the code. lemmas/ has the proofs, with a file for each subject. proofs/ holds what `stet prove` saves to prove them again sooner. A change has to pass `stet prove --thorough`, and then `stet test --thorough --scripts`.

**tests/ has the tests that `stet test` runs.**
- Most files have examples of one subject, such as pins or ranks. They share the language and the helpers in tests/language.tests.
- tests/model.tests is a slow model that lists every typing. tests/against_model.tests compares the package with it, on the languages that tests/random_cases.tests draws, with and without ranks, pins, aliases and a wanted type.
- tests/free_loops.tests tries every way to join four types for free, or three with a few costs and ranks.
- tests/depth.tests tries each outcome on both sides of a limit on levels, and tests/raised_limit.tests tries limits above the default.

**test/ has the scripts that `--scripts` adds, for what only a built program shows.**
- test/small_stack.sh tries deep calls and long chains of conversions with no limit passed, on a thread with 2 MiB of stack, as JavaScript and as Wasm. Those cases are in test/deep/. It also runs tests/depth.tests as JavaScript and as Wasm. It needs `cc`.
- test/large.stet runs large and deep trees, formulas with many ties, and languages with many routes to a type, each under a limit on CPU time.
- test/tie_speed.sh runs test/speed/ties.stet, which times listing against typing, on languages that are large in different ways.
- test/helpers.stet builds deep expressions and sums up long answers, for those scripts and the tests of depth.
