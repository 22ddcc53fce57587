import csv

test "a field is quoted only for a comma, a double quote, CR or LF" {
  expect line(["a,b", `"`, "a\rb", "a\nb"]) == "\"a,b\",\"\"\"\",\"a\rb\",\"a\nb\"\r\n"

  as_it_is = each("", " a ", "a;b", "a\tb", "it's", "=1+1", "été", "\u{feff}a")
  expect line(["B01", as_it_is]) == "B01,{as_it_is}\r\n"
}

test "any group reads back as it was spelled" (group: Text) {
  fields: List<Text> = ["B01", group, ""]
  expect csv.rows(line(fields), ',') == [fields]
}
