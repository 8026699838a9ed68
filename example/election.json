{
  "title": {
    "nation": "Šą́ʼkwe Nahátʼi Łéyoni 2027",
    "english": "Official Ballot, General Election 2027"
  },
  "instructions": {
    "nation": "Kʼéwa nį́hosi tsé łáʼo wémbi ną́ąkwe šiʼ. Hóʼta wíčhoni kʼéwa dę́ʼ.\n\nTłʼóhe ną́ʼsi, éyo łéyoni ʼáwęhsa kwíʼna.",
    "english": "To vote, fill in the oval to the left of your choice. Use black or blue ink.\n\nIf you make a mistake, ask a poll worker for a new ballot."
  },
  "continued": { "nation": "Nį́hosi ną́ʼsi łéyoni wémbi", "english": "Voting continues on the next page" },
  "write_in": { "nation": "Yį́zhi ʼádęłki", "english": "Write-in" },
  "page": { "paper": "letter", "columns": 2, "type_size": 11 },
  "rotation": { "pace": "equal_batches", "direction": "first_to_last" },
  "contests": [
    {
      "id": "chair",
      "title": { "nation": "Nátʼąhni Wékʼo", "english": "Chairperson" },
      "instruction": { "nation": "Łáʼo nį́hosi", "english": "Vote for one" },
      "vote_for": 1,
      "candidates": [
        "Ruth Alder",
        { "nation": "Tsį́ʼwe Šóhna", "english": "Daniel Crossing" },
        "Renée Marsh",
        "Thomas O’Dell Jr."
      ]
    },
    {
      "id": "secretary",
      "title": { "nation": "Ąʼkwéhsi dóo Béšoni", "english": "Secretary-Treasurer" },
      "instruction": { "nation": "Łáʼo nį́hosi", "english": "Vote for one" },
      "candidates": ["Marie Fontaine", "Joseph Peña"]
    },
    {
      "id": "council-river",
      "title": { "nation": "Hóčʼani, Tóʼwę dóo Síʼkwa", "english": "Council, River and Lake" },
      "instruction": { "nation": "Ną́ki nį́hosi ʼéhtʼa", "english": "Vote for up to two" },
      "vote_for": 2,
      "candidates": [
        "Lena Birch",
        "Samuel Ford",
        { "nation": "Wą́ʼłi Kʼéhta", "english": "Grace Wheeler" }
      ]
    },
    {
      "id": "council-hills",
      "title": { "nation": "Hóčʼani, Dzį́łahe", "english": "Council, Hills" },
      "instruction": { "nation": "Łáʼo nį́hosi", "english": "Vote for one" },
      "vote_for": 1,
      "write_ins": true,
      "candidates": ["Irene Stone", "Walter Reed-Lafleur"]
    },
    {
      "id": "water",
      "title": { "nation": "Yíʼdęłki 1: Tóʼ Wéhsani", "english": "Question 1: Water Code" },
      "instruction": { "nation": "Hą́ʼ éyo dóʼwe nį́hosi", "english": "Vote yes or no" },
      "vote_for": 1,
      "question": {
        "nation": "Šą́ʼkwe tóʼ wéhsani ną́ąkwe čʼíłahoni, éyo hóčʼani tóʼwę ʼáwęhsa béšo ną́ʼsi kwíʼna łéyoni wémbi yį́ʼ?",
        "english": "Shall the Nation adopt the amended Water Code, so that the Council may not lease water rights without a vote of the people?"
      },
      "answers": [
        { "nation": "Hą́ʼ", "english": "Yes" },
        { "nation": "Dóʼwe", "english": "No" }
      ]
    }
  ],
  "districts": [
    {
      "id": "river",
      "name": { "nation": "Tóʼwę Kéyahi", "english": "River District" },
      "ballots": 360,
      "contests": ["chair", "secretary", "council-river", "water"]
    },
    {
      "id": "lake",
      "name": { "nation": "Síʼkwa Kéyahi", "english": "Lake District" },
      "ballots": 240,
      "contests": ["chair", "secretary", "council-river", "water"]
    },
    {
      "id": "hills",
      "name": { "nation": "Dzį́łahe Kéyahi", "english": "Hills District" },
      "ballots": 180,
      "contests": ["chair", "secretary", "council-hills", "water"]
    },
    {
      "id": "away",
      "name": { "nation": "Nę́ʼzahi", "english": "Voters Living Away" },
      "ballots": 400,
      "contests": ["chair", "secretary"]
    }
  ]
}
