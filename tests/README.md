# Where the tests go
| Place | What's there | How it's run |
|-|-|-|
| src/, as NAME.tests beside NAME.stet | Tests of one module's insides | `stet test` |
| tests/ | Tests of what a caller sees, filed by subject | `stet test` |
| tests/helpers/ | What those tests and the programs below share. It holds no tests | |
| test/ | Scripts, for tables that are too large for a test, for limits on counted work, and for README.md's examples | `stet test --scripts` |
| bench/ | Programs that have to be timed in an optimized build | A script of the same name in test/ builds and runs each |

## In tests/
A subject's worked examples and its random tests go in the same file. Give a test a title that makes sense when it fails alone.

| File | Subject |
|-|-|
| table.tests | A table by itself, with no migration |
| rewriting.tests | The rows that each kind of change gives |
| ambiguities.tests | What's reported, and how a report reads |
| policies.tests | Settling the ambiguous inputs |
| against_model.tests | Rows, reports and policies together, on every input of random tables |
| rescaling.tests | One change of unit, including extreme ones |
| cut_down.tests | Anything that's about the mark `was_cut_down` |
| wide_merges.tests | Recodes of dozens of fields |
| shortening.tests | The short table |
| trails.tests | What `shorten` says of the old rules and the rulings |
| stages.tests | Several migrations in a row, from the resolved table or the short one |
| slips.tests | Conditions that no value could meet |
| mistakes.tests | Every other refusal, and its message |
| speed.tests | Small tables on many fields, which have to migrate at once |

## In tests/helpers/
A helper that only tests use is a .tests file. One that a script or a benchmark uses too has to be a .stet file.

| File | What it gives |
|-|-|
| model.tests | A slow model, which lists every input. It must never call the package's code |
| worlds.tests | Random *worlds*, each of which is a small table and its changes |
| migrations.tests | A world's migration, and policies that settle it |
| short_tables.tests | What the tests of short tables, trails and stages share |
| samples.stet | Fields and random inputs for large tables |
| verdicts.stet | A verdict's outcomes, as a set |
| budgets.stet | A migration within a budget of time and memory |
