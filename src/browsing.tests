import server/scenarios { anonymous }
import ./main { play }
import ./village { eventful_village }

test "a member downloads the book, without its buyers or prices" with scenarios {
  play(() => {
    rows = eventful_village().zuhura.client.get("/book.csv").body.lines()
    expect rows.size == 11
    expect rows[1].trim() == "1,2027-03-01,Asha,Delivery,100.00,Juma"

    // The writer quotes a row that has a minus sign.
    expect rows[6].trim()
      == `"6","2027-03-02","Zuhura","Strikes out line 5: It was 70","-700.00","Juma"`
    expect rows[10].trim() == `"10","2027-03-03","Asha","Sale","-30.00","Juma"`
    expect anonymous().get("/book.csv").status() == 401
  })
}
