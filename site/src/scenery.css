.dark-sky { fill: #121638; }
.star, .moon { fill: #fff6dc; }
.atlas { fill: #53395f; }
.foothills { fill: #3d2a44; }
.ground, .town, .solar-field { fill: #251a26; }
.receiver { fill: #c9683a; }
.mirror { fill: #c9c3ee; }
.window { fill: #43334a; transition: fill 400ms; }
.lit .window { fill: #ffd875; }
