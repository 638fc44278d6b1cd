import ./samples { storm }
import ./years { Claim }

test "a claim's row counts days from 1, and quotes a name that has a comma" {
  claims: List<Claim> = [Claim { minute: 1440 + 425, amount: 1234.5, paid_on: 400 }]
  var text = ""
  write_claims([storm("a,b", "a,b", claims)], bytes => text.add(bytes.utf8_lossy()))
  expect text == "source,kind,day,time,amount,paid_day\n\"a,b\",storm,2,07:05,1234.50,401\n"
}
