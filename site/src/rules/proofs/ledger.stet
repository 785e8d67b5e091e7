// The steps behind the claims in ledger.stet.
part of ledger

proof fn bars_add_up(
  accounts: [Account],
  dimension: Dimension,
  groups: [Group],
  rows: [GroupTotal],
  activity: Activity,
) {
  require every account in accounts { groups.count(it => it == account.group_in(dimension)) == 1 }
  require every group in groups { group.dimension() == dimension }
  require rows.size == groups.size,
    every i, group in groups {
      rows[i].minutes.of(activity) == accounts.sum(it => it.minutes_for(group, activity))
    }

  claim rows.sum(row => row.minutes.of(activity)) == accounts.sum(it => it.minutes.of(activity))

  prove every account in accounts {
    groups.sum(group => account.minutes_for(group, activity)) == account.minutes.of(activity)
  } by {
    is_in_one_bar(account, dimension, groups, activity)
  }

  sum_by_rows_or_columns(
    groups,
    accounts,
    (group, account) => account.minutes_for(group, activity),
    group => accounts.sum(it => it.minutes_for(group, activity)),
    account => account.minutes.of(activity),
  )
}

proof fn is_in_one_bar(
  account: Account,
  dimension: Dimension,
  groups: [Group],
  activity: Activity,
) {
  require every group in groups { group.dimension() == dimension }

  spec sum = groups.sum(group => account.minutes_for(group, activity))
  spec count = groups.count(it => it == account.group_in(dimension))
  claim (count != 0 or sum == 0) and (count != 1 or sum == account.minutes.of(activity))

  if groups.size > 0 {
    is_in_one_bar(account, dimension, groups[..groups.size - 1], activity)
  }
}
