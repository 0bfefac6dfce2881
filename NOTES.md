# Notes

## Open questions
- **Is a masthead such as "Issue 42" boilerplate?** Nothing tells it from a road report, and the
  spec says that a recurring block whose numbers have changed is never discarded. So it's kept, and
  costs a few bytes each issue.
- **What if the list of held stories is itself over the budget?** The budget wins. The message lists
  as many as fit and counts the rest, which stay held and are offered in later digests.

## Rules that must always hold
1. I'm never sent more bytes than my budget, counting the headers and the encoding.
2. I get a story whole, or not at all.
3. No story is lost. One that I'm not sent is held, under a number that never changes.
4. A recurring block whose numbers have changed, such as a road report, is never discarded as
   boilerplate, even if they've changed back to what they once were.
5. I don't pay for the same story twice.
6. A story only counts as delivered once the message that has it is safely written.
