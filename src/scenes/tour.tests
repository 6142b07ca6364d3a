// README.md's example runs as it's shown, whatever the date.
import server/scenarios
import ../samples
import ../units { date_of }
import ./scene { office_key, send, with_file }

with scenarios

const readme: Str = embed "../../README.md"
const tour: Str = embed "../../example/tour.json"

test "the example in README.md gives its replies on any day" {
  today = each("2027-01-09", "2027-07-15", "2028-01-01", "2028-02-29", "2028-03-01")
  yesterday = "{date_of(samples.day(today) - 1)}"
  with_file(office_key, tour.replace("2027-01-01", yesterday), today, () => {
    var sent = 0
    lines = readme.lines()
    for at, line in lines {
      request = line.strip_prefix("    $ send ") else continue
      reply = send(request.replace("$today", today).replace("$yesterday", yesterday))
      expect reply.replace(today, "TODAY").replace(yesterday, "YESTERDAY") == lines[at + 1].trim()
      sent += 1
    }

    expect sent > 0
  })
}
