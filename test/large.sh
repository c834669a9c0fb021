#!/bin/sh
# Prints a whole library's worth of books twice, and checks that no copy is lost and no code moves.
set -eu
count=${COUNT:-20000}

awk -v count="$count" 'BEGIN {
  for (n = 0; n < count; n++) {
    work = int(n / 4)
    print "=LDR  00000nam a2200000 a 4500"
    print "=001  r" n
    print "=100  1\\$aAuthor " int(work / 10) ", Ann."
    print "=245  14$aThe book of " work " :$ba novel /$cby Ann Author."
    if (n % 4 == 3) print "=250  \\\\$aLarge print ed."
    print "=490  0\\$aSaga ;$vbk. " (work % 10) * 2
    print "=520  \\\\$aA summary, which is as long as the rest of the record and is never printed."
    print "=650  \\0$aTopic " work % 300 "$vFiction."
    print ""
  }
}' > records.mrk

# Writes the inventory, in which one copy in seven is out, in the order that sort's options give.
print_catalog() {
  echo copy,record,status > cart.csv
  awk -v count="$count" 'BEGIN {
    for (n = 0; n < count; n++) print "c" n ",r" n "," (n % 7 == 0 ? "out" : "in")
  }' | sort "$@" >> cart.csv
  "$PROGRAM" records.mrk --inventory cart.csv --codes codes.json --first-printing \
    --date 2027-01-09 --out catalog.txt --staff staff.txt
}

print_catalog
mv catalog.txt first.txt
print_catalog -r
cmp first.txt catalog.txt

grep ',in$' cart.csv | cut -d, -f1 | sort > available
sed -n 's/^ *Available: //p' staff.txt | tr -d ' ' | tr ',' '\n' | sort > listed
cmp available listed

awk '$1 ~ /^[0-9]+[A-Z]$/ { print $1 }' catalog.txt | sort -u > offered
awk '$1 ~ /^[0-9]+[A-Z]$/ { code = $1 } $1 == "Available:" { print code }' staff.txt | sort > filled
test -s offered
cmp offered filled

# Prints it again with a number typed for every copy, and a correction for each name of any kind.
cp codes.json first.json
cp staff.txt first-staff.txt
awk -F, 'NR == 1 { print $0 ",series,series number"; next } {
  work = int(substr($1, 2) / 4)
  print $0 ",Saga " int(work / 10) "," (work % 10 + 1)
}' cart.csv > typed.csv
awk -v count="$count" 'BEGIN {
  print "kind,from,to\nseries,Saga,\nsubject,*,"
  for (n = 0; n < count / 40; n++) print "series,Saga " n ",The tales of " n
  for (n = 0; n < count / 40; n++) print "author,Author " n " Ann,Writer " int(n / 2)
  for (n = 0; n < 200; n++) print "subject,Topic " n " - Fiction,Shelf " n % 20
}' > fixes.csv
"$PROGRAM" records.mrk --inventory typed.csv --corrections fixes.csv --codes codes.json \
  --date 2027-01-09 --out catalog.txt --staff staff.txt
cmp first.json codes.json
cmp first-staff.txt staff.txt

awk '$1 ~ /^[0-9]+[A-Z]$/ { print $1 }' catalog.txt | sort -u | cmp - filled
grep -q 'Series: The tales of 1$' catalog.txt
test "$(grep -c '^Writer 1$' catalog.txt)" = 1
if grep -E 'Missing|Saga|Topic|Author' catalog.txt; then exit 1; fi
