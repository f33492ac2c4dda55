#!/bin/sh
# Runs the whole import, which has to print what it did before the package was tuned.
set -e
mkdir -p tmp
stet build bench/importer.stet -o tmp/importer > tmp/importer.log 2>&1 || { cat tmp/importer.log; exit 1; }

# Proof code can make a build give up on removing guards, which slows the import by a quarter.
if grep 'keeps every guard' tmp/importer.log; then exit 1; fi

tmp/importer > tmp/importer.out
diff - tmp/importer.out <<END
held, over all batches: 2165835104 2013242464 216044000
free space: 121207872
checksum: 4126281176822103683
END
