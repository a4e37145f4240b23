test "a log may be named without its folder, unless that's ambiguous" {
  names: List<Text> = ["db/syslog", "web/syslog", "web/app.log", "old/kern", "kern"]
  expect find_log(names, "app.log") == 2
  expect find_log(names, "web/syslog") == 1
  expect find_log(names, "kern") == 4
  expect find_log(names, each("syslog", "log")) fails :unusable(_)
}
