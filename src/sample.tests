import server/scenarios
import ./desk
import ./fixtures { sample_office }
import ./helpers { refusal, wait_until }
import ./main { play }
import ./people { invited }

with scenarios

test "only an admin loads the sample, and only once" {
  play(() => {
    expect refusal(invited("cleo", :clerk).0, Server.sample.load()).contains("Only an admin")
    expect refusal(sample_office(), Server.sample.load()).contains("an empty office")
  })
}

test "the sample tells the same story on any weekday, and at a month's end" {
  play(() => {
    wait_until(each("03-02", "03-03", "03-04", "03-05", "03-06", "03-07", "03-08", "03-31"))
    found = sample_office().send(Server.desk.problems()).map(it => it.trouble.name).sorted()
    expect found == ["misses_closing", "misses_closing", "overdue", "still_elsewhere"]
  })
}
