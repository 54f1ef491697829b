# Reviews

## 2027-01-08, at 06b610f
**No bug found.**

### What was tried
All of it went through a separate program that added the package as a user would.
- About 175,000 random paths, read, hand-numbered and combined, against a model written from README.md.
  Names were empty, quoted, non-ASCII, declared twice, or the same as a rule's. The model agreed on
  what they permit, their one form, both written forms, shortest missed paths and `:too_large`. It also
  agreed on 56,000 texts that should be refused, and on the reports of 7,700 collections with shared,
  cyclic objects and roots that had advanced.
- Edges: 100 and 101 brackets, odd white space, the largest numbers and indexes, README.md's example
  and the demo.
- Sizes: automata over 100,000 fields, texts of 4 MB, and a million roots. The slowest call on paths
  took 24 s and 850 MB, to refuse writing a random automaton of 300,000 transitions.

### Known gaps, for the owner to decide
README.md or NOTES.md gives each of these, so none counts as a bug. The heap has Cons (head, tail) and
Box (value).
1. **A rule named like a field takes the field's place without warning, and objects are lost.**
   `list = tail list | head; head = value` reads as `tail* value`. On a list of 1,000 cells, a collection
   frees every Box, which someone who meant the field `head` still needs. Likewise, with a record
   Maybe (nothing, just), the text `nothing` permits nothing, not `Maybe.nothing`. Old texts have to keep
   their meaning, but the first text isn't an old one. Should such a clash be refused as ambiguous?
2. **Brief text can mean something else in another heap.** `Cons.tail*` is written `s0 = tail s0`. A heap
   with Cons (head, rest) and Queue (tail) accepts that as `Queue.tail*`, where the full form names a
   field that it lacks. README.md advises the full form for saving, but not for this reason.
3. **Building paths a step at a time takes quadratic memory, for good.** Joining 6,000 single fields by
   `either`, one after another, took 3.7 s and 870 MB, since every result stays in the heap.
   `used_bytes()` doesn't count it. One text with 20,000 such fields takes 0.02 s and under 10 MB.
4. **Many large automata make a long pause.** A list of a million cells, under 1,000 roots that each
   have their own automaton of 31 states, took 27 s for every collection. README.md's figure for a
   thousand automata is 2 s, which suits only small ones.
5. **Some small results are refused as too complex.** `f0 value | f1 value | …` needs three states, but
   is refused at 10,001 alternatives, and `(f0 tail* | f1 tail* | …)*` needs two, but is refused at 5,000.
6. **A write after a collection can bring a permitted path to poison.** A cell has a Box as its head and
   nil as its tail, under `tail head value`. Collect, and set its tail to itself: that path now fails
   with `:poisoned`. The error is clear, but the Box is gone.

The two limits that the owner has settled are as described. Another heap's link read the wrong
object's number, and another heap's paths freed needed Boxes, both with no error. `allocate_filled` with
2^40 items ends the program.
