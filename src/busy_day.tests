// A realistic day, for looking at the screens and for checking that they fit a phone.
import calls { Seen }
import test_tabs { css }
import server/scenarios { TestClient }
import ./helpers { hire, job_form, set_drive }
import ./jobs { JobForm }
import ./main { play }
import ./people { invited }
import ./districts

pub data BusyDay {
  dispatcher: TestClient,
  maria: TestClient,
  tom: TestClient,
  open_request_id: Text,
}

const district_names: List<Text> = ["Downtown", "Harborside", "Millbrook", "Northgate", "Oak Ridge"]

const drive_minutes = [
  [5, 12, 15, 18, 25],
  [12, 5, 15, 28, 30],
  [15, 15, 5, 14, 20],
  [18, 28, 14, 8, 12],
  [25, 30, 20, 12, 8],
]

const crew_names: List<Text> = [
  "Maria Alvarez", "Tom Becker", "Priya Nair", "Jun Watanabe", "Sam Okafor", "Lena Kowalski",
]

// Each has a technician's position, a district's, the hours and the work.
const bookings: List<(Int, Int, Text, Text)> = [
  (0, 2, "08:00-12:00", "Furnace replacement"),
  (0, 3, "13:00-16:00", "Heat pump install"),
  (1, 1, "07:30-10:00", "Boiler service"),
  (1, 4, "11:30-13:00", "No heat"),
  (1, 3, "14:45-16:15", "Duct repair"),
  (2, 0, "08:00-09:45", "Thermostat"),
  (2, 0, "11:15-14:30", "Rooftop unit"),
  (2, 1, "15:00-16:30", "Tune-up"),
  (3, 4, "07:45-11:00", "Compressor swap"),
  (3, 1, "11:15-13:00", "Gas leak check"),
  (4, 3, "08:00-10:25", "Water heater"),
  (4, 2, "12:30-15:30", "Mini-split install"),
  (5, 3, "07:30-09:00", "Tune-up"),
  (5, 3, "13:00-14:00", "Filter change"),
]

pub fn busy_day() -> BusyDay {
  (dee, _) = invited("Dee Marsh", :dispatcher)
  districts = district_names.map(name => dee.send(Server.districts.add(name)))
  for i, from in districts {
    for j in i..districts.size {
      set_drive(dee, from, districts[j], none, drive_minutes[i][j])
    }
  }

  crew = crew_names.map(name => hire(dee, name, districts[0]))
  job_ids = bookings.map(((who, district, hours, title)) => {
    form = job_form(crew[who], districts[district], hours, title: title)
    dee.send(Server.jobs.add(JobForm {
      ..form,
      address: "R. Hale, 418 Linden Ave",
      notes: "Side door. The dog is friendly.",
    }))
  })

  accepted = crew[0].post(job_ids[1], "14:00", 20, load: "Condenser onto its pad")
  crew[0].ask(accepted, crew[1])
  crew[1].accept_any_trip(accepted)
  crew[2].ask(crew[2].post(job_ids[6], "13:30", 20, load: "Compressor up the roof ladder"), crew[3])
  crew[4].ask(crew[4].post(job_ids[10], "09:30", 10, load: "50-gallon tank"), crew[5])
  crew[3].ask(crew[3].post(job_ids[8], "10:40", 15, load: "Compressor out of the van"), crew[1])
  open_request_id =
    crew[0].post(job_ids[0], "10:30", 15, load: "Old furnace, up the basement stairs")
  BusyDay { dispatcher: dee, maria: copy crew[0].client, tom: copy crew[1].client, open_request_id }
}

test "no screen is wider than a phone" with scenarios, test_tabs {
  set_time_limit(3m)
  play(() => {
    day = busy_day()
    for (person, address) in [
      (day.tom, "/"),
      (day.maria, "/"),
      (day.maria, "/requests/{day.open_request_id}"),
      (day.dispatcher, "/board"),
      (day.dispatcher, "/districts"),
      (day.dispatcher, "/crew"),
    ] {
      tab = person.open_tab(address)
      tab.resize(360, 740)
      expect not tab.overflows_horizontally(css("html"))
      tab.close()
    }
  })
}
