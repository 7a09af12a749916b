import ./helpers { at, layout_of }
import ./layout { Layout, Plan, Scanners }
import ./tower { Tower }

test "the schedule has each tap's position, area, channel and flags" {
  spots = [
    at(:west, 30, 10),
    at(:north, 20, 12),
    at(:east, 6, 10),
    at(:south, 94, 10),
    at(:south, 46, 10),
    at(:south, 6, 10),
  ]
  plan = layout_of(spots, Tower { height: 20 }).plan()
  layout = Layout.from_plan(Plan { ..plan, scanners: Scanners { ports: 4 } })
  expect to_csv(Survey(layout)).lines() == [
    "channel,scanner,port,face,from_left_mm,from_base_mm,x_mm,y_mm,z_mm,area_mm2,max_area_mm2,near_corner,too_large,too_close_to",
    "6,2,2,south,6,10,6,0,10,520,600,true,false,",
    "5,2,1,south,46,10,46,0,10,880,1200,false,false,",
    "4,1,4,south,94,10,94,0,10,600,600,true,false,3",
    "3,1,3,east,6,10,100,6,10,1400,600,true,true,4",
    "2,1,2,north,20,12,80,70,12,2000,600,true,true,",
    "1,1,1,west,30,10,0,40,10,1400,600,true,true,",
  ]
}
