# Where the tests go
`stet test --fix` runs the tests, and `stet test --scripts` runs the scripts too.

| A test of | Goes in |
|-|-|
| One rule, as a caller sees it | The file in this folder that's named for that kind of field, or else in lookalikes.tests, printing.tests or large_records.tests |
| Any input, against a slow model | models/ |
| One module of core/ | The .tests file beside that module |
| What builds, and what a refusal says | ../test/margins.sh, keys.sh, lists.sh, defaults.sh or wrappers.sh |
| The time that many lookalikes take | ../bench/main.stet, with a line in ../test/speed.sh |

helpers.tests, racks.tests and ../test/helpers.sh have no tests, only what the others share.

## The models
Each is written from the rules alone, and mustn't call the code that it checks.

| In models/ | Works out | For |
|-|-|-|
| paths_by_hand.tests | Each drift's path | Fields of most kinds, with no lookalikes |
| pairing_in_maps.tests | The number of drifts | Lookalike keys, in a Map or in Maps inside one another |
| pairing_of_any_value.tests | The number of drifts | Lookalikes in Maps and Sets, whatever they hold |
| pairing_in_lists.tests | Every line of the report, so ties and numbers too | Lists that are matched by name or in any order |
