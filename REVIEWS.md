# Reviews

## 2027-01-08, at 06b610f
**No bug found.**

### What was tried
All of it went through a separate program that added the package as a user would.
- About 175,000 random paths, read, hand-numbered and combined, against a model written from README.md.
  Names were empty, quoted, non-ASCII, declared twice, or the same as a rule's. The model agreed on
  what they permit, their one form, both written forms, shortest missed paths and `:too_large`. It also
  agreed on 56,000 texts that should be refused, and on the reports of 7,700 collections with shared,
  cyclic objects and roots that had advanced.
- Edges: 100 and 101 brackets, odd white space, the largest numbers and indexes, README.md's example
  and the demo.
- Sizes: automata over 100,000 fields, texts of 4 MB, and a million roots. The slowest call on paths
  took 24 s and 850 MB, to refuse writing a random automaton of 300,000 transitions.

### Known gaps, for the owner to decide
README.md or NOTES.md gives each of these, so none counts as a bug. The heap has Cons (head, tail) and
Box (value).
1. **A rule named like a field takes the field's place without warning, and objects are lost.**
   `list = tail list | head; head = value` reads as `tail* value`. On a list of 1,000 cells, a collection
   frees every Box, which someone who meant the field `head` still needs. Likewise, with a record
   Maybe (nothing, just), the text `nothing` permits nothing, not `Maybe.nothing`. Old texts have to keep
   their meaning, but the first text isn't an old one. Should such a clash be refused as ambiguous?
2. **Brief text can mean something else in another heap.** `Cons.tail*` is written `s0 = tail s0`. A heap
   with Cons (head, rest) and Queue (tail) accepts that as `Queue.tail*`, where the full form names a
   field that it lacks. README.md advises the full form for saving, but not for this reason.
3. **Building paths a step at a time takes quadratic memory, for good.** Joining 6,000 single fields by
   `either`, one after another, took 3.7 s and 870 MB, since every result stays in the heap.
   `used_bytes()` doesn't count it. One text with 20,000 such fields takes 0.02 s and under 10 MB.
4. **Many large automata make a long pause.** A list of a million cells, under 1,000 roots that each
   have their own automaton of 31 states, took 27 s for every collection. README.md's figure for a
   thousand automata is 2 s, which suits only small ones.
5. **Some small results are refused as too complex.** `f0 value | f1 value | …` needs three states, but
   is refused at 10,001 alternatives, and `(f0 tail* | f1 tail* | …)*` needs two, but is refused at 5,000.
6. **A write after a collection can bring a permitted path to poison.** A cell has a Box as its head and
   nil as its tail, under `tail head value`. Collect, and set its tail to itself: that path now fails
   with `:poisoned`. The error is clear, but the Box is gone.

The two limits that the owner has settled are as described. Another heap's link read the wrong
object's number, and another heap's paths freed needed Boxes, both with no error. `allocate_filled` with
2^40 items ends the program.

## 2027-01-08, second review, at 8720505
**Two bugs, both about time.** No wrong answer, lost object or panic was found. Both inputs were built
to be slow, and only a program that generates or accepts very large paths could meet them. They count
because NOTES.md says that no call on paths hangs (rule 11), and that the limit on a call's work is
reached in a few seconds. Times are of `stet build`, with nothing else running.

### Bugs
The heap has Cons (head, tail) and Box (value).
1. **`covers` takes over two minutes, or five seconds if the same states are numbered another way.**
   - **Input.** Declare R1 (f1) to R100000 (f100000). Make two automata by `add_automaton`, each with a
     ring of n states, where `Cons.tail` leads from i to (i + 1) % n. In `wide`, n is 28, and `Cons.head`
     leads to state n from every ring state but 0. In `narrow`, n is 27, and it does so from state 1
     alone. Each also has three states that can't be reached: for every k, and every b from 0 to 8, fk
     leads from n + 1 + b / 3 to n + 1 + b % 3 if a bit of k is set. That's bit b in `wide`, and bit
     b + 9 in `narrow`. Call `covers(wide.paths(), narrow.paths())`.
   - **Right answer.** `:missed`, with 28 tails and a head, or else `:too_complex`, in a few seconds.
     The paths use only two fields, and meet under 30 combinations of states.
   - **What it did.** It gave that path after 140 s. With each ring state i renumbered (n - i) % n, it
     took 4.7 s. With 20,000 records, and 8 in place of 9 bits, `covers` took 23 s, and `either` took
     25 s to fail with `:too_large`.
2. **`read_paths` takes minutes to refuse a long text whose rules refer to earlier ones.**
   - **Input.** `top = ?* head Q value | ?* r19999; r0 = T; r1 = T | r0; r2 = T | r1; …` up to r19999,
     where Q is `?` 25 times and T is `tail` 63 times. That's 6.7 MB.
   - **Right answer.** `:too_complex`, "after some seconds", as README.md says.
   - **What it did.** It gave that after 113 s, and after 61 s with 10,000 rules. If `top` refers to r0
     and each rule to the next one, which permits the same, 20,000 rules take 12 s.

### What else was tried
All of it went through a separate program that added the package as a user would.
- Old texts, against the package as it was before the ticket (364efbc): every text of up to six tokens
  from a set of 15, and 5 million that begin with a rule, where rules, fields, a shape and `nothing`
  share names. The 67,000 that it accepted all mean the same today. The 2 million that are accepted
  today read back the same when written briefly, and by way of a heap that declares its shapes and
  fields in the opposite order.
- A long run: 3,000 lists of 10,000 cells, each walked by `advance`, with collections, `set_paths` and
  `release_unused_memory` on the way, a reused root slot, and a copy of the heap that was collected
  separately. Every value and count was right, and the process stayed under 75 MB.
- Working memory, for an array of one or two million links to itself, at sizes just past a power of
  two and under 32-state automata. A collection needed at most 2.6 times the heap's size.
- A collection of a million objects of 100,000 shapes, under an automaton that names them all: 0.1 s.
- `stet release`, in a copy, passes.

The first review's six gaps weren't tried again, and are still the owner's to decide.
