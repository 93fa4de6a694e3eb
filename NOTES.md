# Notes

SPEC.md's "evenly lit reference" is called a *flat* here, and its dark reference a *dark*.

## Open questions
- **What is a good exposure whose missing reference can no longer be taken?** If the optics have
  changed since, no new flat can serve it, so it would wait forever. It's rejected, with a reason
  that says so. If an old reference turns up and is added, it's kept.
- **Is the same filter and setup enough to make exposures comparable?** A galaxy field has far fewer
  stars than a nebula, and a short exposure fewer than a long one. So the target and the length have
  to match too.
- **How bad is too bad?** The spec gives no numbers. The defaults are half of the benchmark's stars,
  one and a half times its star width, and 2 °C for a dark. The caller can change each.
- **Do references go stale?** The spec ties them only to the equipment, so age alone never rules one
  out.

## Rules that must always hold
1. A flat never serves an exposure on the other side of a change to the optics.
2. A dark serves my exposure only if it's as long, about as warm, and from the camera as it stood.
3. My exposures are compared only with others of the same filter and setup.
4. Each exposure gets one verdict, and kept, rejected and waiting seconds add up exactly to the total.
5. A kept exposure has both references, and a good exposure that has both is kept.
6. An exposure is never rejected for its quality while a comparable one that's no better passes.
7. If I take the references on the list, nothing is left waiting. It lists only what's waited for.
