// A register of workplace French lessons, which finds where each learner can make up what they've
// missed. Each screen declares its own address.
import ./parts/layout { Layout, Missing }
import ./screens/catch_up
import ./screens/groups
import ./screens/learner
import ./screens/register
import ./screens/session
import ./screens/teachers
import ./screens/timetable
import ./screens/units

view NotFound() at else in Layout { <Missing what="page"/> }
