import keys
import tasks
import server/scenarios
import ./scene { Company, Person, add_person, new_company, route, with_server }

with scenarios
with Keys, KeyChecks = scene.test_keys()

// Returns a courier who has earned 800 cents in the week of 2027-03-01.
fn courier_who_is_owed(company: Company, name: Str) -> Person {
  (courier, order) = (add_person(name, "courier"), company.add_order(name))
  company.deliver(company.start(courier, route([order])), order)
  courier
}

test "a payment settles exactly what one courier is due" {
  with_server(() => {
    company = new_company()
    (ann, bo) = (courier_who_is_owed(company, "ann"), courier_who_is_owed(company, "bo"))
    expect company.pay(ann, "2027-03-02", 800).status() == 400
    expect company.pay(ann, "2027-02-22", 800).text_at("code") == "nothing_due"
    expect company.pay(ann, "2027-03-01", 799).text_at("code") == "wrong_amount"
    expect Company { ..copy company, payroll: company.dispatch }.pay(ann, "2027-03-01", 800)
        .status()
      == 403

    id = company.pay(ann, "2027-03-01", 800).int_at("id")
    expect company.pay(ann, "2027-03-01", 800).text_at("code") == "duplicate"
    expect company.pay(ann, "2027-03-08", 800, "another").text_at("code") == "nothing_due"
    expect scene.amounts(ann.client.get("/lines?payment_id={id}")) == "base 300, base 500"
    expect ann.client.get("/payments").int_at("items.0.cents") == 800
    expect bo.client.get("/payments").int_at("items.size") == 0
    expect not bo.client.get("/lines").contains("payment_id")
  })
}

test "when several staff pay a courier at once, one payment is recorded" {
  with_server(() => {
    company = new_company()
    ann = courier_who_is_owed(company, "ann")
    statuses = tasks.map_index(3, i => company.pay(ann, "2027-03-01", 800, "transfer {i}").status())
    expect statuses.sorted() == [201, 409, 409]
    expect company.payroll.get("/payments?courier_id={ann.id}").int_at("items.size") == 1
  })
}
