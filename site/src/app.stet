// Each screen has its own address, and is drawn inside the layout.
import calls { CallError }
import ./layout { Layout }
import ./parts/basics { Missing }
import ./screens/agent_page
import ./screens/overview
import ./screens/pay
import ./screens/sale_page
import ./screens/sales
import ./screens/setup
import ./screens/statement_page
import ./screens/teams
import ./screens/visits

view NotFound(_error: CallError) at else in Layout { <Missing what="page"/> }
