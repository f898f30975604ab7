// Each screen has its own address, and is drawn inside the layout.
import calls { CallError }
import ./drawer { BrowserDrawer, Drawer }
import ./layout { Layout }
import ./parts/basics { Missing }
import ./screens/agent_page
import ./screens/import_page
import ./screens/overview
import ./screens/pay
import ./screens/sale_page
import ./screens/sales
import ./screens/setup
import ./screens/statement_page
import ./screens/teams
import ./screens/visits
import ./shelf

// Nothing goes around the proof that a save keeps the paid statements.
claim never uses Drawer.replace except [shelf.save, shelf.recover]

with Drawer = BrowserDrawer {}

view NotFound(_error: CallError) at else in Layout { <Missing what="page"/> }
