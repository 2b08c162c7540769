import server/scenarios { anonymous }
import ./main { play }
import ./outings { park_with_pond, send_list }
import ./tidying

test "the spreadsheet has each species once for each outing, and no formulas" with scenarios {
  play(() => {
    (leader, ann, pond) = park_with_pond()
    _ = send_list(ann, pond, "Hern, Heron, Coot", "2027-02-02")
    _ = send_list(leader, pond, "=Teal()", "2027-02-01")
    leader.send(Server.tidying.merge("hern", "heron"))
    expect ann.get("/records.csv").body.lines()[1..] == [
      `"1","2027-02-01","Pond","Survey leader","'=Teal()",""`,
      "2,2027-02-02,Pond,ann,Coot,",
      "2,2027-02-02,Pond,ann,Heron,",
    ]
    expect anonymous().get("/records.csv").status() == 401
  })
}
