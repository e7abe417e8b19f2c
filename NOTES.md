# Notes
## Open questions about the spec
- **Does an error exit excuse digging?** The spec says that digging too deep fails, and that error exits are excused. Here an error exit excuses only the height that it leaves. A dig on the way to one still fails, since the damage is done by then.
- **Is every loop that can't be counted unchecked?** Here a loop needs no count if each of its rounds leaves the stack as high as it found it, as a walk up a prototype chain does. Every other such loop is unchecked.
- **May a handler take less than it promises?** Here it may, if its final height is right. A handler for `2 -> 1` that only pops once agrees.
- **Where is the table?** The spec doesn't say, so it's a text file, which also says how the engine is laid out and which exits are errors.

## Rules that must always hold
1. A handler is never passed if some path through it, for some operand, ends at another height than the table promises.
2. A handler is never passed if it digs deeper than promised, even if it puts everything back.
3. Formulas are compared exactly, for every operand in range. Nothing is sampled, rounded or left to overflow.
4. No exit is excused unless the table declares it an error.
5. What the audit can't follow, such as a loop that it can't count, is reported as unchecked. It's never passed.
6. Every instruction in the table gets a verdict, and one that lacks a handler is reported.
