{
  "seasons": ["fall", "spring"],
  "seed": 1,
  "courses": [
    {"id": "Calculus I", "credits": 4, "pass_rate": 0.8, "sections": [
      {"id": "F1", "season": "fall", "capacity": 50, "meetings": [{"days": ["mon", "wed", "fri"], "start": "9:00", "end": "9:50"}]},
      {"id": "F2", "season": "fall", "capacity": 50, "meetings": [{"days": ["tue", "thu"], "start": "9:30", "end": "10:45"}]},
      {"id": "S1", "season": "spring", "capacity": 50, "meetings": [{"days": ["mon", "wed", "fri"], "start": "9:00", "end": "9:50"}]}]},
    {"id": "Calculus II", "credits": 4, "pass_rate": 0.82, "prerequisites": [["Calculus I"]], "sections": [
      {"id": "F1", "season": "fall", "capacity": 50, "meetings": [{"days": ["mon", "wed", "fri"], "start": "9:00", "end": "9:50"}]},
      {"id": "S1", "season": "spring", "capacity": 70, "meetings": [{"days": ["mon", "wed", "fri"], "start": "9:00", "end": "9:50"}]}]},
    {"id": "Differential Equations", "credits": 4, "pass_rate": 0.9, "prerequisites": [["Calculus II"]], "sections": [
      {"id": "F1", "season": "fall", "capacity": 60, "meetings": [{"days": ["mon", "wed", "fri"], "start": "8:00", "end": "8:50"}]},
      {"id": "S1", "season": "spring", "capacity": 60, "meetings": [{"days": ["mon", "wed", "fri"], "start": "8:00", "end": "8:50"}]}]},
    {"id": "Statistics", "credits": 3, "pass_rate": 0.9, "sections": [
      {"id": "F1", "season": "fall", "capacity": 70, "meetings": [{"days": ["tue", "thu"], "start": "9:30", "end": "10:45"}]},
      {"id": "S1", "season": "spring", "capacity": 70, "meetings": [{"days": ["tue", "thu"], "start": "9:30", "end": "10:45"}]}]},
    {"id": "Chemistry", "credits": 4, "pass_rate": 0.88, "sections": [
      {"id": "F1", "season": "fall", "capacity": 40, "meetings": [{"days": ["tue", "thu"], "start": "13:00", "end": "14:15"}]},
      {"id": "S1", "season": "spring", "capacity": 30, "meetings": [{"days": ["tue", "thu"], "start": "13:00", "end": "14:15"}]}]},
    {"id": "Physics I", "credits": 4, "pass_rate": 0.85, "prerequisites": [["Calculus I"]], "sections": [
      {"id": "F1", "season": "fall", "capacity": 40, "meetings": [{"days": ["mon", "wed", "fri"], "start": "11:00", "end": "11:50"}]},
      {"id": "S1", "season": "spring", "capacity": 70, "meetings": [{"days": ["mon", "wed", "fri"], "start": "11:00", "end": "11:50"}]}]},
    {"id": "Physics II", "credits": 4, "pass_rate": 0.9, "prerequisites": [["Physics I"], ["Calculus II"]], "sections": [
      {"id": "F1", "season": "fall", "capacity": 60, "meetings": [{"days": ["mon", "wed", "fri"], "start": "10:00", "end": "10:50"}]},
      {"id": "S1", "season": "spring", "capacity": 60, "meetings": [{"days": ["mon", "wed", "fri"], "start": "10:00", "end": "10:50"}]}]},
    {"id": "Programming", "credits": 3, "pass_rate": 0.9, "sections": [
      {"id": "F1", "season": "fall", "capacity": 70, "meetings": [{"days": ["mon", "wed", "fri"], "start": "13:00", "end": "13:50"}]},
      {"id": "S1", "season": "spring", "capacity": 70, "meetings": [{"days": ["mon", "wed", "fri"], "start": "13:00", "end": "13:50"}]}]},
    {"id": "Statics", "credits": 3, "pass_rate": 0.85, "prerequisites": [["Calculus I"]], "sections": [
      {"id": "S1", "season": "spring", "capacity": 80, "meetings": [{"days": ["tue", "thu"], "start": "11:00", "end": "12:15"}]}]},
    {"id": "Dynamics", "credits": 3, "pass_rate": 0.9, "prerequisites": [["Statics"], ["Physics I"]], "sections": [
      {"id": "F1", "season": "fall", "capacity": 60, "meetings": [{"days": ["tue", "thu"], "start": "11:00", "end": "12:15"}]},
      {"id": "S1", "season": "spring", "capacity": 60, "meetings": [{"days": ["tue", "thu"], "start": "14:30", "end": "15:45"}]}]},
    {"id": "Circuits", "credits": 3, "pass_rate": 0.92, "prerequisites": [["Physics I"]], "sections": [
      {"id": "F1", "season": "fall", "capacity": 60, "meetings": [{"days": ["mon", "wed", "fri"], "start": "10:00", "end": "10:50"}]},
      {"id": "S1", "season": "spring", "capacity": 60, "meetings": [{"days": ["tue", "thu"], "start": "13:00", "end": "14:15"}]}]},
    {"id": "Accounting I", "credits": 4, "pass_rate": 0.85, "sections": [
      {"id": "F1", "season": "fall", "capacity": 70, "meetings": [{"days": ["mon", "wed", "fri"], "start": "10:00", "end": "10:50"}]},
      {"id": "S1", "season": "spring", "capacity": 40, "meetings": [{"days": ["mon", "wed", "fri"], "start": "10:00", "end": "10:50"}]}]},
    {"id": "Accounting II", "credits": 4, "pass_rate": 0.9, "prerequisites": [["Accounting I"]], "sections": [
      {"id": "F1", "season": "fall", "capacity": 40, "meetings": [{"days": ["mon", "wed", "fri"], "start": "11:00", "end": "11:50"}]},
      {"id": "S1", "season": "spring", "capacity": 70, "meetings": [{"days": ["mon", "wed", "fri"], "start": "11:00", "end": "11:50"}]}]},
    {"id": "Economics", "credits": 3, "pass_rate": 0.9, "sections": [
      {"id": "F1", "season": "fall", "capacity": 70, "meetings": [{"days": ["tue", "thu"], "start": "11:00", "end": "12:15"}]},
      {"id": "S1", "season": "spring", "capacity": 70, "meetings": [{"days": ["tue", "thu"], "start": "11:00", "end": "12:15"}]}]},
    {"id": "Finance", "credits": 3, "pass_rate": 0.9, "prerequisites": [["Accounting II"], ["Statistics", "Calculus I"]], "sections": [
      {"id": "F1", "season": "fall", "capacity": 70, "meetings": [{"days": ["tue", "thu"], "start": "13:00", "end": "14:15"}]}]},
    {"id": "Business Plan", "credits": 3, "pass_rate": 0.97, "prerequisites": [["Finance"], ["Writing II"]], "sections": [
      {"id": "F1", "season": "fall", "capacity": 50, "meetings": [{"days": ["tue", "thu"], "start": "14:30", "end": "15:45"}]},
      {"id": "S1", "season": "spring", "capacity": 50, "meetings": [{"days": ["tue", "thu"], "start": "14:30", "end": "15:45"}]}]},
    {"id": "Writing I", "credits": 3, "pass_rate": 0.95, "sections": [
      {"id": "F1", "season": "fall", "capacity": 70, "meetings": [{"days": ["mon", "wed", "fri"], "start": "14:00", "end": "14:50"}]},
      {"id": "F2", "season": "fall", "capacity": 70, "meetings": [{"days": ["tue", "thu"], "start": "14:30", "end": "15:45"}]},
      {"id": "S1", "season": "spring", "capacity": 50, "meetings": [{"days": ["mon", "wed", "fri"], "start": "14:00", "end": "14:50"}]}]},
    {"id": "Writing II", "credits": 3, "pass_rate": 0.95, "prerequisites": [["Writing I"]], "sections": [
      {"id": "F1", "season": "fall", "capacity": 60, "meetings": [{"days": ["mon", "wed", "fri"], "start": "14:00", "end": "14:50"}]},
      {"id": "S1", "season": "spring", "capacity": 110, "meetings": [{"days": ["tue", "thu"], "start": "8:00", "end": "9:15"}]}]},
    {"id": "Art History", "credits": 3, "pass_rate": 0.96, "sections": [
      {"id": "F1", "season": "fall", "capacity": 90, "meetings": [{"days": ["tue", "thu"], "start": "8:00", "end": "9:15"}]},
      {"id": "S1", "season": "spring", "capacity": 90, "meetings": [{"days": ["mon", "wed", "fri"], "start": "8:00", "end": "8:50"}]}]},
    {"id": "Ethics", "credits": 3, "pass_rate": 0.95, "sections": [
      {"id": "F1", "season": "fall", "capacity": 90, "meetings": [{"days": ["mon", "wed", "fri"], "start": "8:00", "end": "8:50"}]},
      {"id": "S1", "season": "spring", "capacity": 90, "meetings": [{"days": ["mon", "wed", "fri"], "start": "13:00", "end": "13:50"}]}]},
    {"id": "Psychology", "credits": 3, "pass_rate": 0.94, "sections": [
      {"id": "F1", "season": "fall", "capacity": 100},
      {"id": "S1", "season": "spring", "capacity": 100}]},
    {"id": "Spanish", "credits": 4, "pass_rate": 0.93, "sections": [
      {"id": "F1", "season": "fall", "capacity": 90, "meetings": [{"days": ["mon", "wed", "fri"], "start": "13:00", "end": "13:50"}]},
      {"id": "S1", "season": "spring", "capacity": 90, "meetings": [{"days": ["mon", "wed", "fri"], "start": "14:00", "end": "14:50"}]}]},
    {"id": "World History", "credits": 3, "pass_rate": 0.94, "sections": [
      {"id": "F1", "season": "fall", "capacity": 100},
      {"id": "S1", "season": "spring", "capacity": 100}]},
    {"id": "Music", "credits": 3, "pass_rate": 0.98, "sections": [
      {"id": "F1", "season": "fall", "capacity": 80, "meetings": [{"days": ["mon", "wed", "fri"], "start": "9:00", "end": "9:50"}]},
      {"id": "S1", "season": "spring", "capacity": 80, "meetings": [{"days": ["tue", "thu"], "start": "13:00", "end": "14:15"}]}]},
    {"id": "Biology", "credits": 4, "pass_rate": 0.9, "sections": [
      {"id": "F1", "season": "fall", "capacity": 70, "meetings": [{"days": ["tue", "thu"], "start": "9:30", "end": "10:45"}]},
      {"id": "S1", "season": "spring", "capacity": 70, "meetings": [{"days": ["mon", "wed", "fri"], "start": "9:00", "end": "9:50"}]}]}
  ],
  "degrees": [
    {"major": "engineering", "catalog_year": 2024, "total_credits": 56, "requirements": [
      {"courses": ["Calculus I", "Calculus II", "Chemistry", "Physics I", "Physics II", "Programming", "Statics", "Dynamics"]},
      {"courses": ["Circuits", "Differential Equations"], "min_courses": 1},
      {"courses": ["Writing I", "Writing II"]},
      {"courses": ["Art History", "Ethics", "Psychology", "Spanish", "World History", "Music"], "min_credits": 6}]},
    {"major": "engineering", "catalog_year": 2027, "total_credits": 56, "requirements": [
      {"courses": ["Calculus I", "Calculus II", "Chemistry", "Physics I", "Physics II", "Programming", "Statics", "Dynamics", "Circuits", "Differential Equations"]},
      {"courses": ["Writing I", "Writing II"]},
      {"courses": ["Art History", "Ethics", "Psychology", "Spanish", "World History", "Music"], "min_credits": 6}]},
    {"major": "business", "catalog_year": 2024, "total_credits": 56, "requirements": [
      {"courses": ["Accounting I", "Accounting II", "Economics", "Finance", "Business Plan"]},
      {"courses": ["Biology", "Chemistry", "Physics I"], "min_courses": 1},
      {"courses": ["Writing I", "Writing II"]},
      {"courses": ["Art History", "Ethics", "Psychology", "Spanish", "World History", "Music"], "min_credits": 6}]}
  ],
  "cohorts": [
    {"name": "engineering 2026", "size": 70, "major": "engineering", "year": 2026, "season": "fall", "max_credits": 17, "planned_terms": 4, "max_terms": 10},
    {"name": "business 2026", "size": 50, "major": "business", "year": 2026, "season": "fall", "max_credits": 17, "planned_terms": 4, "max_terms": 10},
    {"name": "engineering 2027", "size": 70, "major": "engineering", "year": 2027, "season": "fall", "max_credits": 17, "planned_terms": 4, "max_terms": 10},
    {"name": "business 2027", "size": 50, "major": "business", "year": 2027, "season": "fall", "max_credits": 17, "planned_terms": 4, "max_terms": 10}
  ],
  "major_changes": [
    {"from": "engineering", "to": "business", "rate": 0.15, "only_after_failing": true, "within_terms": 3}
  ]
}
