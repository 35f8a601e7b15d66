// The manual's list of checks, with how each is made and what a healthy machine reads.
import fields { Fields }
import extra/data_table { column }
import ../rules/checks { Check, reading_of }
import ../rules/faults { Fault }

pub data Entry { check: Text, how: Text, normal: Text }

pub Entry is Fields

fn entry_for(check: Check) -> Entry {
  readings = Fault.all.map(fault => reading_of(check, fault))
  normal = readings.first_where(it => it.is_normal) else panic("a check has no normal reading")
  Entry { check: check.label, how: check.how, normal: normal.label }
}

pub view CheckTable() {
  live columns = [
    column("check", "Check"),
    column("how", "How it's made", sortable: false, cell_class: "wrap"),
    column("normal", "Normal reading", sortable: false),
  ]
  live table = data_table.table(Check.all.map(entry_for), entry => entry.check, @columns)

  <section class="panel" id="check-table">
    <header><h2>"What each check does"</h2></header>
    <data_table.Table table={@table} label="Checks"/>
  </section>
}
