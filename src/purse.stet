// The writer's money, in shillings.

pub const rent = 45
pub const copies_per_shilling = 100

pub type Standing = paid_up | warned | evicted

pub type Purse { pub readonly shillings: Int = 35, pub readonly standing: Standing = :paid_up }
  claim (@standing is :paid_up) == (@shillings >= 0)

pub fn Purse.new() -> Purse { Purse {} }

pub fn fee(circulation: Int) -> Int { circulation / copies_per_shilling }

pub fn Purse.settle_week(edit self, circulation: Int) {
  // The writer earns a shilling for each full hundred copies, and pays 45 in rent.
  claim @shillings == old @shillings + circulation / 100 - 45

  // Nobody is put out who has paid, or who hasn't had a week's warning.
  claim (@standing is :evicted) == (@shillings < 0 and (old @standing) is not :paid_up)
  claim (@standing is :paid_up) == (@shillings >= 0)

  @shillings += fee(circulation) - rent
  @standing = if @shillings >= 0 {
    :paid_up
  } else if @standing is :paid_up {
    :warned
  } else {
    :evicted
  }
}

test "a second week in debt means eviction, and paying up clears a warning" {
  var purse = Purse()
  purse.settle_week(999)
  expect purse == Purse { shillings: -1, standing: :warned }
  purse.settle_week(4600)
  expect purse == Purse { shillings: 0, standing: :paid_up }
  purse.settle_week(4400)
  purse.settle_week(4500)
  expect purse == Purse { shillings: -1, standing: :evicted }
}
