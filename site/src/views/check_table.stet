// The manual's list of checks, with how each is made, who can make it and what a healthy machine
// reads.
import fields { Fields }
import extra/data_table { column }
import ../rules/callers { Caller }
import ../rules/checks { Check, reading_of }
import ../rules/faults { Fault }

pub data Entry { check: Text, how: Text, normal: Text, caller: Text }

pub Entry is Fields

fn entry_for(check: Check) -> Entry {
  readings = Fault.all.map(fault => reading_of(check, fault))
  normal = readings.first_where(it => it.is_normal) else panic("a check has no normal reading")
  caller = Caller.all.first_where(it => it.can_make(check)) else panic("nobody can make a check")
  Entry { check: check.label, how: check.how, normal: normal.label, caller: caller.ability }
}

pub view CheckTable() {
  live columns = [
    column("check", "Check"),
    column("how", "How it's made", sortable: false, cell_class: "wrap"),
    column("normal", "Normal reading", sortable: false),
    column("caller", "Takes a caller who", sortable: false),
  ]
  live table = data_table.table(Check.all.map(entry_for), entry => entry.check, @columns)

  <section class="panel" id="check-table">
    <header><h2>"What each check does"</h2></header>
    <data_table.Table table={@table} label="Checks"/>
  </section>
}
