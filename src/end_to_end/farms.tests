// The farms that several files of tests share.
import ../helpers { Files, steady }

pub const grown_fish: Text = "2027-01-01,P1,A,1000,4000"
pub const two_pens: Text = "2027-01-01,P1,A,1000,4000\n2027-01-01,P2,B,1000,4000"

// From 1 to 6 kg and -2 to 12 °C, the fish don't grow, and eat 1% of their weight.
pub const no_growth: Text = "1000,-2,0,1\n1000,12,0,1\n6000,-2,0,1\n6000,12,0,1"

// Some of the treated group A joins the untreated B, in colder water that has a day unrecorded.
pub fn mixed_farm() -> Files {
  Files {
    stock: "2027-01-01,P1,A,1000,1000\n2027-01-01,P2,B,2000,4000",
    deaths: "2027-01-01,P2,10",
    transfers: "2027-01-02,P1,P2,100",
    treatments: "P1,Slice,2027-01-01,2027-01-01,20",
    temperatures: steady("P1", 1, 2, 10)
      + steady("P1", 3, 4, 10, "forecast")
      + steady("P2", 1, 2, 4)
      + "2027-01-04,P2,4.25,forecast",
    growth: "1000,4,1,1\n1000,10,2,2\n5000,4,1,1\n5000,10,2,2",
  }
}

pub fn harvested_farm() -> Files {
  harvests = """
    2027-01-01,P2,500,done,
    2027-01-02,P1,400,planned,1000
    2027-01-03,P2,1000,done,
    2027-01-04,P2,all,planned,
    2027-01-04,P3,all,planned,
    """
  Files { ..mixed_farm(), harvests }
}

// The fish grow by a tenth of a percent a day for each degree.
pub fn gappy_farm(temperatures: Text) -> Files {
  growth = "1000,2,0.2,0.4\n1000,12,1.2,1.4\n6000,2,0.2,0.4\n6000,12,1.2,1.4"
  Files { pens: "P1,0", stock: grown_fish, temperatures, growth }
}
