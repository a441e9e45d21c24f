// A vent's books, as the page shows them.
import fields
import ./ground { deposit_of }
import ./materials { Material }
import ./moon { Moon }

// Where one material's grains are.
pub data Account { material: Material, below: Int, flying: Int, landed: Int }

pub Account is fields.Fields

pub fn Account.total(self) -> Int { @below + @flying + @landed }

// `load` is the weight that lies on the vent.
pub data Books { accounts: List<Account>, load: Int, pressure: Int }

// Each figure is this vent's own, and each material has one row.
pub spec fn Books.tell_of(self, moon: Moon, number: Size) -> Bool {
  moon.vents.get(number) is some(vent)
    and @load == moon.land.weight_on(vent.cell)
    and @pressure == vent.pressure()
    and @accounts.size == Material.all.size
    and every row, account in @accounts {
      account.material == Material.all[row]
        and account.below == vent.below.get(account.material)
        and account.flying == vent.grains.count(grain => grain.material == account.material)
        and account.landed == moon.land.count(deposit_of(number, account.material))
        and account.total() == account.material.supply
    }
}

pub spec fn Books.is_balanced(self) -> Bool {
  @accounts.size == Material.all.size and every row, account in @accounts {
    account.material == Material.all[row]
      and account.below + account.flying + account.landed == account.material.supply
  }
}

pub fn Books.new(moon: Moon, number: Size) -> Books {
  claim result.tell_of(moon, number)

  vent = moon.vents[number]
  Books {
    accounts: Material.all.map(material => account_for(moon, number, material)),
    load: moon.land.weight_on(vent.cell),
    pressure: vent.pressure(),
  }
}

fn account_for(moon: Moon, number: Size, material: Material) -> Account {
  claim result.below + result.flying + result.landed == material.supply
  claim result.landed == moon.land.count(deposit_of(number, material))
  claim result.below >= 0 and result.flying >= 0

  vent = moon.vents[number]
  Account {
    material,
    below: vent.below.get(material),
    flying: vent.flying(material),
    landed: vent.landed.get(material),
  }
}
