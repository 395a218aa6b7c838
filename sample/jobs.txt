JobID|User|Account|JobName|Partition|State|Start|End|Elapsed|Timelimit|AllocTRES|NodeList|NTasks|TotalCPU|MaxRSS
4100_1|ann|genomics|align_batch7|batch|COMPLETED|2026-01-31T18:00:00|2026-01-31T21:20:00|03:20:00|2-00:00:00|cpu=4,mem=128G,node=1|n01||12:40:00|
4100_1.batch||genomics|batch||COMPLETED|2026-01-31T18:00:00|2026-01-31T21:20:00|03:20:00||cpu=4,mem=128G,node=1|n01|1|12:40:00|9437184K
4100_2|ann|genomics|align_batch7|batch|COMPLETED|2026-01-31T21:20:00|2026-02-01T01:25:00|04:05:00|2-00:00:00|cpu=4,mem=128G,node=1|n01||15:31:00|
4100_2.batch||genomics|batch||COMPLETED|2026-01-31T21:20:00|2026-02-01T01:25:00|04:05:00||cpu=4,mem=128G,node=1|n01|1|15:31:00|11534336K
4100_3|ann|genomics|align_batch7|batch|COMPLETED|2026-02-01T01:25:00|2026-02-01T04:35:00|03:10:00|2-00:00:00|cpu=4,mem=128G,node=1|n01||12:02:00|
4100_3.batch||genomics|batch||COMPLETED|2026-02-01T01:25:00|2026-02-01T04:35:00|03:10:00||cpu=4,mem=128G,node=1|n01|1|12:02:00|8912896K
4100_[4-9]|ann|genomics|align_batch7|batch|PENDING|Unknown|Unknown|00:00:00|2-00:00:00||None assigned||00:00:00|
4200|raj|genomics|basecall-1|gpu|COMPLETED|2026-02-03T09:00:00|2026-02-03T14:00:00|05:00:00|12:00:00|cpu=8,gres/gpu=1,mem=192G,node=1|gpu1||1-13:30:00|
4200.batch||genomics|batch||COMPLETED|2026-02-03T09:00:00|2026-02-03T14:00:00|05:00:00||cpu=8,gres/gpu=1,mem=192G,node=1|gpu1|1|1-13:30:00|20971520K
4201|raj|genomics|basecall-2|gpu|OUT_OF_MEMORY|2026-02-04T09:00:00|2026-02-04T09:12:00|00:12:00|12:00:00|cpu=8,gres/gpu=1,mem=192G,node=1|gpu1||01:30:00|
4201.batch||genomics|batch||OUT_OF_MEMORY|2026-02-04T09:00:00|2026-02-04T09:12:00|00:12:00||cpu=8,gres/gpu=1,mem=192G,node=1|gpu1|1|01:30:00|18874368K
4202|raj|genomics|basecall-3|gpu|COMPLETED|2026-02-05T09:00:00|2026-02-05T14:10:00|05:10:00|12:00:00|cpu=8,gres/gpu=1,mem=192G,node=1|gpu1||1-14:45:00|
4202.batch||genomics|batch||COMPLETED|2026-02-05T09:00:00|2026-02-05T14:10:00|05:10:00||cpu=8,gres/gpu=1,mem=192G,node=1|gpu1|1|1-14:45:00|22020096K
4203|raj|genomics|basecall-4|gpu|COMPLETED|2026-02-06T09:00:00|2026-02-06T13:50:00|04:50:00|12:00:00|cpu=8,gres/gpu=1,mem=192G,node=1|gpu1||1-12:15:00|
4203.batch||genomics|batch||COMPLETED|2026-02-06T09:00:00|2026-02-06T13:50:00|04:50:00||cpu=8,gres/gpu=1,mem=192G,node=1|gpu1|1|1-12:15:00|19922944K
4300|mei|chemistry|md_300K|batch|REQUEUED|2026-02-10T08:00:00|2026-02-10T09:00:00|01:00:00|1-00:00:00|cpu=128,mem=256G,node=2|n[02-03]||15:54:00|
4300.batch||chemistry|batch||CANCELLED|2026-02-10T08:00:00|2026-02-10T09:00:00|01:00:00||cpu=64,mem=128G,node=1|n02|1|00:00:00|9200K
4300.0||chemistry|gmx||CANCELLED|2026-02-10T08:00:00|2026-02-10T09:00:00|01:00:00||cpu=128,mem=256G,node=2|n[02-03]|16|15:54:00|716800K
4300|mei|chemistry|md_300K|batch|COMPLETED|2026-02-10T10:00:00|2026-02-10T12:00:00|02:00:00|1-00:00:00|cpu=128,mem=256G,node=2|n[02-03]||1-07:48:00|
4300.batch||chemistry|batch||COMPLETED|2026-02-10T10:00:00|2026-02-10T12:00:00|02:00:00||cpu=64,mem=128G,node=1|n02|1|00:00:00|9200K
4300.0||chemistry|gmx||COMPLETED|2026-02-10T10:00:00|2026-02-10T12:00:00|02:00:00||cpu=128,mem=256G,node=2|n[02-03]|16|1-07:48:00|716800K
4301|mei|chemistry|md_301K|batch|COMPLETED|2026-02-11T08:00:00|2026-02-11T10:50:00|02:50:00|1-00:00:00|cpu=128,mem=256G,node=2|n[02-03]||1-21:03:00|
4301.batch||chemistry|batch||COMPLETED|2026-02-11T08:00:00|2026-02-11T10:50:00|02:50:00||cpu=64,mem=128G,node=1|n02|1|00:00:00|9200K
4301.0||chemistry|gmx||COMPLETED|2026-02-11T08:00:00|2026-02-11T10:50:00|02:50:00||cpu=128,mem=256G,node=2|n[02-03]|16|1-21:03:00|716800K
4302|mei|chemistry|md_302K|batch|COMPLETED|2026-02-12T08:00:00|2026-02-12T10:55:00|02:55:00|1-00:00:00|cpu=128,mem=256G,node=2|n[02-03]||1-22:22:30|
4302.batch||chemistry|batch||COMPLETED|2026-02-12T08:00:00|2026-02-12T10:55:00|02:55:00||cpu=64,mem=128G,node=1|n02|1|00:00:00|9200K
4302.0||chemistry|gmx||COMPLETED|2026-02-12T08:00:00|2026-02-12T10:55:00|02:55:00||cpu=128,mem=256G,node=2|n[02-03]|16|1-22:22:30|716800K
