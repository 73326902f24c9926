# Shell functions that the scripts here share. It has no #! line, so it isn't run as a test.

# Reads a table of results, and prints a payments file with a line for each open offer in it. That
# line is the first argument, with the offer's own id and size in place of ID and SIZE. A second
# argument gives a line to each of the other entries too.
payments_from_offers() {
  awk -v for_offer="$1" -v for_other="${2:-}" 'NR == 1 { print "["; next }
    { line = $5 == "offered" ? for_offer : for_other }
    line != "" { print (count++ ? "," : "") fill(fill(line, "ID", $2), "SIZE", $6) }
    END { print "]" }

    function fill(text, name, value,    at) {
      while ((at = index(text, name)) > 0)
        text = substr(text, 1, at - 1) value substr(text, at + length(name))
      return text
    }'
}
