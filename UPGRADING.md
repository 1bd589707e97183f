# Upgrading

## If you used it before it had paces
With no paces, outward, every answer has the same value and prints the same. But `Length` is no longer a `Decimal(1)`, so it has no literals, and no operators but `==` and `!=`.

| In place of | Write |
|-|-|
| `5`, `4.5` or `Length.units(45)` | `Length(5)`, `Length(9, 2)` or `Length(45, 10)` |
| `a + b`, `a - b` or `lengths.sum()` | `a.add(b)`, `a.sub(b)` or `Length.sum(lengths)` |
| `a < b` or `lengths.sort()` | `a.compare(b) < 0` or `lengths.sort_with((a, b) => a.compare(b) < 0)` |
| `F64(a)`, `a.units`, `a * n` or a Decimal's rounding | `a.to_float()`, and work from that |
| A `Length` in JSON or another format | Its text or its float |

- A `match` on a `Problem` needs two more cases, `:pace_out_of_range(edge)` and `:network_too_costly`.
- An `Edge` has two more fields, which show if you print it. A pattern that lists all the old ones needs `..`.
- `Arrival.plus` was an inner helper, and is now hidden.
