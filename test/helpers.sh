# Functions that the scripts share. It has no #! line, so it isn't run as a test.

# Builds one of the project's programs, such as bench/load.stet, in the current folder.
build() {
  stet build "$(dirname "$0")/../$1" -o "$PWD/$(basename "$1" .stet)" > log 2>&1 || {
    cat log
    exit 1
  }
}

# Takes a report. Prints each family's first suspect with its share of the family, as in
# ETCH-3:20/20, or else "none". The lines are sorted.
first_suspects() {
  awk '$1 == "No" { print "none" }
    $1 == "Suspect" { getline; print $1 ":" ($2 == "=" ? $4 : $2) }' "$1" | sort
}

# The same, with just the names.
first_suspect_names() { first_suspects "$1" | sed -n 's/:.*//p' | sort; }
