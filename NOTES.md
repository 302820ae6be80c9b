# Notes

## Open questions
- The spec gives no formulas. Those in README.md are simple guesses with plausible shapes, and
  aren't fitted to any measurements. Should they follow a published model?
- Are the start and the finish of a stage checkpoints? Here they are, each with a ration, since the
  runner would otherwise have no water for the first leg or for the night.
- What if a menu asks for more portions than were packed? Here the race goes on, the runner goes
  without, and the report says so. The plan could be refused instead.

## Rules that must always hold
1. **Stomach first.** Nothing that I eat or drink helps me until it has left my stomach.
2. **Only what's packed.** I never eat anything that I didn't pack.
3. **Rations.** I get water only at checkpoints, and never more than their ration.
4. **Named slowdowns.** Whenever I'm slower than I planned, I'm told which limit caused it.
5. **No fresh start.** What I haven't made up overnight, I still lack the next morning.
6. **No medical verdict.** No plan is ever called medically safe.
