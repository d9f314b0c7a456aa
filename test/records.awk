# Writes collection.json and round.json, for `write_records` in helpers.sh. A list is a string of
# names with spaces between them. Arguments that are left out are empty, and by awk's custom, those
# after a wide gap are local variables.

# Each has a reserve of 100 mg, and loses 5 mg at each cut.
function specimens(ids, spare_mg,    id, size, i) {
  size = split(ids, id)
  for (i = 1; i <= size; i++) {
    specimen_rows[specimen_count++] = sprintf( \
      "{\"id\":\"%s\",\"remaining_mg\":%d,\"reserve_mg\":100,\"cut_waste_mg\":5,\"treatments\":[]}",
      id[i], 100 + spare_mg)
  }
}

# Each of the specimens gets this many leftovers. They're named old0, old1 and so on.
function leftovers(copies, ids, mass_mg,    id, size, i, n) {
  size = split(ids, id)
  for (i = 1; i <= size; i++) {
    for (n = 0; n < copies; n++) {
      leftover_rows[leftover_count + 0] = sprintf( \
        "{\"id\":\"old%d\",\"specimen\":\"%s\",\"mass_mg\":%d,\"treatments\":[]}",
        leftover_count, id[i], mass_mg)
      leftover_count++
    }
  }
}

# They're named r0, r1 and so on, and each ranks below the one before it, unless `all_tied` is set.
# With a `count` above 1, each is a series.
function requests(copies, accepts, needs_mg, consumes_mg, applies, spoiled_by, count,    fields) {
  declare(applies " " spoiled_by)
  fields = "\"researcher\":\"Ada\",\"accepts\":" json_list(accepts) \
    sprintf(",\"needs_mg\":%d,\"consumes_mg\":%d", needs_mg, consumes_mg) \
    ",\"applies\":" json_list(applies) ",\"spoiled_by\":" json_list(spoiled_by) \
    (count ? ",\"count\":" count : "")
  while (copies-- > 0) {
    request_rows[request_count + 0] = \
      sprintf("{\"id\":\"r%d\",\"rank\":%d,", request_count, all_tied ? 1 : request_count + 1) \
      fields "}"
    request_count++
  }
}

# The list of ids from s<first> to just before s<end>. Joining it by halves keeps a long one quick.
function numbered(first, end,    middle) {
  if (end - first <= 1) return end > first ? "s" first : ""
  middle = int((first + end) / 2)
  return numbered(first, middle) " " numbered(middle, end)
}

# These two draw from `seed`, and draw the same in every awk.
function below(n) { seed = (seed * 16807) % 2147483647; return seed % n }
function one_of(choices,    choice) { return choice[1 + below(split(choices, choice))] }

function declare(names,    name, i) {
  for (i = split(names, name); i > 0; i--) {
    if (!is_declared[name[i]]++) treatments = treatments " " name[i]
  }
}

function json_list(names,    name, size) {
  size = split(names, name)
  return size ? "[" quoted(name, 1, size) "]" : "[]"
}

function quoted(name, first, last,    middle) {
  if (first == last) return "\"" name[first] "\""
  middle = int((first + last) / 2)
  return quoted(name, first, middle) "," quoted(name, middle + 1, last)
}

function print_rows(field, rows, size, file,    i) {
  print ",\"" field "\":[" > file
  for (i = 0; i < size; i++) print (i ? "," : "") rows[i] > file
  print "]" > file
}

function write_files() {
  print "{\"treatments\":" json_list(treatments) > "collection.json"
  print_rows("specimens", specimen_rows, specimen_count, "collection.json")
  print_rows("leftovers", leftover_rows, leftover_count, "collection.json")
  print "}" > "collection.json"

  printf "{\"name\":\"spring\",\"margin_percent\":%d", margin_percent > "round.json"
  print_rows("requests", request_rows, request_count, "round.json")
  print "}" > "round.json"
}
