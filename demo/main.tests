import system { FakeLog, FakeStdout }

test "readers of the broken translations get English, and the plural follows its number" {
  var stdout = FakeStdout.new()
  code = with Console = edit stdout, Log = FakeLog.new() { main() }
  expect code == 0

  checkbox = "<input type='checkbox' name='agree'>"
  name = "&lt;b&gt;Ann&lt;/b&gt;"
  english = "<p lang='en'>{checkbox} {name}, read "
    + "<a href='/terms'>our <strong>terms</strong></a> before joining.</p>\n"
  japanese = "<p lang='ja'>{name}さん、参加する前に"
    + "<a href='/terms'>利用規約</a>をお読みください。{checkbox}</p>\n"
  unread = ["нет писем", "3 письма", "12 писем", "21 письмо"].map(
    words => "<p lang='ru'>У вас <a href='/inbox'>{words}</a>.</p>\n"
  )
  expect stdout.out.utf8_lossy() == english + japanese + english + english + unread.join("")
}
