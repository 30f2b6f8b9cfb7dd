# The scripts read this in. It has no #! line, so it isn't run by itself.

# Takes a file that the program has printed, and then names from the heading of its reports. Prints
# those columns, with a line for each row.
columns() {
  file=$1
  shift
  awk -v names="$*" '
    $1 == "round" && $2 == "live" { for (at = 1; at <= NF; at++) column[$at] = at }
    $1 ~ /^[0-9]+$/ {
      count = split(names, wanted, " ")
      for (at = 1; at <= count; at++) {
        if (!(wanted[at] in column)) { print "no column is named " wanted[at] > "/dev/stderr"; exit 1 }
        printf "%s%s", $column[wanted[at]], at < count ? " " : "\n"
      }
    }
  ' "$file"
}
