// The first screen, which differs for owners and managers.
import ../../src/account
import ../../src/overview
import ./layout { Shell }
import ./manager_home { ManagerHome }
import ./owner_home { OwnerHome }

view HomeScreen() at "/" in Shell {
  live all = await Server.overview.list()
  live is_manager = await Server.account.is_manager()
  live emails = await Server.account.emails()

  if @is_manager { <ManagerHome all={@all} emails={@emails}/> } else { <OwnerHome all={@all}/> }
}
