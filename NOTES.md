# Notes

## Open questions about the spec
- **Which law do the grains follow?** The spec names none. The program uses Noyes-Whitney for spheres, with a diffusion layer as thick as the grain's radius, up to a limit (Hintz-Johnson). The powder is wet and dispersed at minute 0, so a tablet's time to break up isn't counted.
- **Where do the law's other numbers come from?** The spec doesn't list the dose, the sample volume, the density, the diffusion coefficient or the layer's limit. A study has to give the first two. The rest have typical values as defaults, which a lab should replace with its own.
- **What part does the reference play?** Each sampling time has a reference value inside its band. Only the bands decide what passes, and the reference ranks the blends that do.
- **Is a sample replaced with fresh liquid?** It is, unless the study says otherwise.
- **Does every blend have to be simulated?** The spec says that each SIMD lane simulates one blend, and every blend that's simulated is. But a sweep doesn't simulate one whose verdict already follows from limits on its curve. The answers have to be the same, and `--plain` simulates them all.
- **How accurate does a curve have to be?** The spec gives no figure, and the program aims for 0.05% of the dose. So a blend that's closer than that to a band's edge may get the other verdict from an exact solution, or once a setting or a sampling time is added. Such blends could be marked, and aren't.
- **May a setting have the name of another column?** It may. But one that's named for its milling time, such as `5 min`, then shares a CSV heading with a sampling time, and a script that reads by heading may take the release for the share. Names that differ only in case or outer spaces are accepted too. Either could be refused.
- **Is the CSV for Excel or for scripts?** It's UTF-8 with no byte-order mark, which suits scripts. Excel needs that mark to show a name such as `10 µm` correctly.
- **How should blends with equal gaps be ranked?** They come in dictionary order of their shares. If the widest gap is at a time when the whole dose has dissolved, very many blends tie, and those listed needn't be the closest at the other times. The next widest gap could break the tie.

## Rules that must always hold
1. No material appears or vanishes: solid, dissolved and withdrawn add up to the dose.
2. A blend's shares are whole percentages that total one hundred.
3. A blend passes if, and only if, it's inside the band at every sampling time.
4. The fast sweep passes the same blends as the plain version, and prints the same figures for them.
5. A sweep judges every blend, and counts or lists it at most once.
6. A release curve never falls, and nothing dissolves into liquid that's already saturated.

## Other rules
- A band includes its edges. A blend is judged to a billionth of the dose, and not as it's printed, so 30.999 prints as 31.00 and is below a band that starts at 31.
- Each printed figure is rounded by itself, so a printed ledger may total 99.99 or 100.01.
- A curve is read just before each sample is withdrawn. A sample takes only liquid, as it would through a filter.
- The rows of `--csv` come in dictionary order of their shares. `--csv` ignores `--top`.
- A setting's `mass_percent` may total from 99 to 101, and is scaled to 100. Its diameters may come in any order, and its name has to be its own.
- Bands and references are from 0 to 100, with at most two decimal places.
- Other quantities, including sampling times, are from 1e-9 to 1e9 in their units, which keeps the arithmetic in range. So there's no sample at minute 0. Only `sample_ml` may be smaller, and the samples have to leave some liquid in the vessel.
- A field that the program doesn't know is refused, so that a misspelling can't silently leave a default in force.
- A sweep that fails one of its own checks stops, and doesn't fall back on the plain version. `--csv` may already have printed some rows by then.
- `--step` has to divide 100. A sweep of more than 2^56 blends, such as 15 settings at 1%, is refused. Any smaller one is run, however long it takes, and the report gives its size before it starts.
