.look { display: flex; flex-wrap: wrap; align-items: center; gap: 0.6rem; }
select { flex: 1 1 5.5rem; width: 0; }
input[type="color"] { flex: none; }
